import bytes { Bytes }
import codec
import discrim { Discriminator }
import json { Json }
import ./samples { wrapped_shape }

data Settings { order: Discriminator }

Settings is Json, Bytes

test "a discriminator can be saved, read back and compared" (order: Discriminator) {
  saved = json.encode_deep(Settings { order })
  expect json.decode<Settings>(saved).order == order
}

test "a discriminator that was saved before there were links still loads" {
  order: Discriminator = :recursive("t", :variant([
    :ignored,
    :small(3),
    :tuple([:int, :descending(:text)]),
    :list(:bag(:again("t"))),
  ]))
  as_json = `{"order":{"recursive":["t",{"variant":["ignored",{"small":3},`
    + `{"tuple":["int",{"descending":"text"}]},{"list":{"bag":{"again":"t"}}}]}]}}`
  as_hex =
    "81bb63c299674174c1939e64c036e1c1485603c143b162c0b7ebc1a8a1c0d8f3c17a54c1863cc170" + "564174"
  expect json.decode<Settings>(as_json).order == order
  expect bytes.try_decode<Settings>(try codec.from_hex(as_hex)) == Settings { order }
}

test "a discriminator that was saved before there were limits still loads" {
  order: Discriminator = :tuple([:link, :bag(:link)])
  expect json.decode<Settings>(`{"order":{"tuple":["link",{"bag":"link"}]}}`).order == order
  expect bytes.try_decode<Settings>(try codec.from_hex("81bb63c143b162c0b20bc1863cc0b20b"))
    == Settings { order }
}

test "a limit can be saved, whatever its count" {
  settings = Settings { order: :limit(each(Int.min_value(), 0, 2, Int.max_value()), :list(:text)) }
  expect json.decode<Settings>(json.encode_deep(settings)) == settings

  var saved = List<u8>()
  bytes.encode_deep_to(settings, edit saved)
  expect bytes.try_decode<Settings>(saved) == settings
}

test "saving is refused from 256 levels deep" {
  deepest = Settings { order: wrapped_shape(:int, 255) }
  var saved = List<u8>()
  bytes.encode_deep_to(deepest, edit saved)
  expect bytes.try_decode<Settings>(saved) == deepest
  expect json.decode<Settings>(json.encode_deep(deepest)) == deepest

  too_deep = Settings { order: wrapped_shape(:int, 256) }
  expect bytes.encode_deep_to(too_deep, edit saved) fails TooDeep { .. }
  expect json.encode_deep(too_deep) fails TooDeep { .. }
}
