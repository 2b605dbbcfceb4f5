import ./sample { Kib, Member, ProcessId, Role }

// A process that started at a time equal to its pid, so that a higher pid is a younger process.
pub fn id_of(pid: Int) -> ProcessId { ProcessId { pid, start_time: pid } }

pub fn process(pid: Int, role: Role, kib: Kib) -> Member {
  Member { id: id_of(pid), name: "p{pid}", role, kib }
}
