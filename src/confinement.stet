// The kernel's means of restricting a process and its descendants, which confinement.c calls.
import glue

pub port Confinement {
  // The kernel's version of Landlock, or 0 if it has none.
  landlock_version() readonly -> Int

  // If the machine runs out of memory, the kernel kills this process and its children first.
  lower_memory_priority() fails glue.LibraryError

  // From now on this thread, and any program that it becomes, can only open files that are at or
  // below these paths. A path that's missing or is a link allows nothing. Its changes of a file's
  // mode, owner, times or attributes are skipped, and from version 6 it can't signal outsiders.
  restrict(readable: [List<u8>], writable: [List<u8>]) fails glue.LibraryError
}
