// A quarantine can be set ahead, and closes nothing until its first day.
import time { Date }

pub fn has_begun(since: Date, today: Date) -> Bool { since <= today }
