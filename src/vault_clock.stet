// The date in the vault, whose time zone is the server's. Tests are dated by it and fall due by it.
import time
import zone { Zone }

pub fn vault_date(now: Moment, zone: Zone) -> time.Date { zone.to_local(now).date }
