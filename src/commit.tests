// Names for the syncs that a commit makes, so that a test can say which of them fails.
pub type Sync = file | folder | tombstone | pages | header

pub const usual_syncs: List<Sync> = [:file, :folder, :pages, :header]
pub const syncs_when_cut_short: List<Sync> = [:file, :folder, :tombstone, :pages, :header]

pub fn syncs_before(failing: Sync, syncs: [Sync] = usual_syncs) -> Int {
  syncs.find(failing) else panic("that commit has no such sync")
}
