// What the server knows of one boot of one unit, and how it works out the boot's build.
import ./build_id { BuildId }
import ./datagram { BootId, Record }

// A boot is `disputed` once there's a sign that two boots share its id. Nothing says which of them
// sent a record, so that's final.
pub type Build = unannounced | known(BuildId) | disputed

pub data Boot {
  id: BootId,
  first_heard: Moment,
  build: Build = :unannounced,
  records: Int = 0,             // How many are stored.
  sequences_received: Int = 0,  // How many sequence numbers those have between them.
  sequences_sent: Int = 0,      // How many the unit is known to have used.
}

pub fn Boot.lost_records(self) -> Int { @sequences_sent - @sequences_received }

pub table Build.after_announcement(self, announced: BuildId) -> Build {
  :unannounced  | _ => :known(announced)
  :known(build) | _ => if build == announced { :known(build) } else { :disputed }
  :disputed     | _ => :disputed
}

// Says whether two records with one sequence number must have come from different boots. A torn
// record shows only that a datagram was damaged.
pub fn records_clash(a: Record, b: Record) -> Bool {
  a != b and not a.is_torn() and not b.is_torn()
}

// Nothing that arrives later can move a boot to another build.
pub fn Build.may_become(self, next: Build) -> Bool {
  self is :unannounced or next == self or next is :disputed
}
