Can't sync big: it isn't running at speed.
Can't close tiny: there's no such generator.
Can't connect airport: there's no such place.
Can't stop big: open its breaker first.
