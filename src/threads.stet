// What the kernel says about one thread, in its files stat and status.
import ./ids { Id, IdSet }
import ./regions { ByteCount }

// CPU time, in the kernel's hundredths of a second.
pub type Ticks = Size

pub const ms_per_tick = 10

// The kernel rounds down the time in the program and the time in itself, each to a tick.
pub const rounding_ticks = 2

pub data Thread {
  id: Id,
  started: Ticks,  // after boot. It tells a thread from an earlier one with the same id
  name: Text,
  is_running: Bool,
  cpu: Id,       // where it last ran, which may have been long ago
  ticks: Ticks,  // all the CPU time that it has used
  allowed_cpus: IdSet,
}

// A thread's id and start time, which no other thread has.
pub type ThreadKey = (Id, Ticks)

pub fn Thread.key(self) -> ThreadKey { (@id, @started) }

pub data Malformed {}

// The positions in stat, as proc_pid_stat(5) numbers them.
const state_field = 3
const parent_field = 4
const user_time_field = 14
const system_time_field = 15
const start_time_field = 22
const processor_field = 39

// Returns none for a thread that has ended, and is only waiting to be collected.
pub fn parse(stat: Str, status: Str) -> Thread? {
  (id, name, fields) = split(stat)
  state = fields.first() else fail Malformed {}
  if state is "Z" | "X" { return none }

  Thread {
    id: ids.parse_id(id) else fail Malformed {},
    started: number_at(fields, start_time_field),
    name,
    is_running: state == "R",
    cpu: Id.of(number_at(fields, processor_field)) else fail Malformed {},
    ticks: ticks_in(fields),
    allowed_cpus: status_ids(status, "Cpus_allowed_list") else fail Malformed {},
  }
}

// What a process's own stat says, which a zombie has too.
pub data Summary { pid: Id, parent: Size, name: Text, started: Ticks, ticks: Ticks }

pub fn summary(stat: Str) -> Summary {
  (id, name, fields) = split(stat)
  Summary {
    pid: ids.parse_id(id) else fail Malformed {},
    parent: number_at(fields, parent_field),
    name,
    started: number_at(fields, start_time_field),
    ticks: ticks_in(fields),
  }
}

fn ticks_in(fields: [Str]) -> Ticks {
  Ticks.of(number_at(fields, user_time_field) + number_at(fields, system_time_field))
    else fail Malformed {}
}

// Returns the id, the name and the other fields. A thread chooses its own name, which may have
// spaces and parentheses in it.
fn split(stat: Str) -> (Str, Str, List<Str>) {
  (id, some(after_id)) = stat.cut_text(" (") else fail Malformed {}
  (name, some(after_name)) = after_id.cut_last(')') else fail Malformed {}
  (id, name, after_name.words().list())
}

fn number_at(fields: [Str], position: Int) -> Size {
  digits = fields.get(position - state_field) else fail Malformed {}
  Size.of(digits.parse_digits(10) else fail Malformed {}) else fail Malformed {}
}

fn status_value(status: Str, name: Str) -> Str? {
  for line in status.lines() {
    if line.cut(':') is (label, some(value)) and label == name { return value.trim() }
  }

  none
}

pub fn status_ids(status: Str, name: Str) -> IdSet? { ids.parse(try status_value(status, name)) }

pub fn status_bytes(status: Str, name: Str) -> ByteCount? {
  kilobytes = try status_value(status, name)?.strip_suffix(" kB")?.parse_digits(10)
  ByteCount.of(i128(kilobytes) * 1024)
}
