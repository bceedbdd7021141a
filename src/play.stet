// A play, as the coach drew it.
import ./team { Formation }

pub data Play { start: Formation = Formation.five_out() }
