// The tasks share one core, and each runs until it waits.
import tasks

// Reading a file never waits, so the other tasks need these turns. Returns false once canceled.
pub fn share_core() -> Bool { tasks.yield_now() }
