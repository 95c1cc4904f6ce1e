// The register that's open.
import ./sample { sample }

pub live register = sample
