# discrim
A Stet package that groups, deduplicates and sorts by structured keys, in linear time and without hashing.
