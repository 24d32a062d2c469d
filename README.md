# atoll
A model of an island's diesel power station, as a library for a training console written in C.
