// What the scripts here share. It has no `main`, so it isn't run as one.

import tasks

// Prints the check's name, and stops the script unless `holds` returns true within that CPU time.
pub fn check<E: Copy>(name: Str, cpu: Duration, holds: fn() -> Bool fails E) {
  Console.print(name)
  if not tasks.isolated(limits: tasks.Limits { cpu: :total(cpu) }, () => holds()) {
    panic("wrong answer")
  }
}
