// Holds the town.
import ../rules/sample { sample }

pub live town = sample
