import discrim { Discriminator }
import json { Json }

data Settings { order: Discriminator }

Settings is Json

test "a discriminator can be saved, read back and compared" (order: Discriminator) {
  saved = json.encode_deep(Settings { order })
  expect json.decode<Settings>(saved).order == order
}
