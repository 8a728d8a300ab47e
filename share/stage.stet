// How far an exercise has got. Its forester prepares a draft, the class marks it while it's open,
// and the results are shown once it's closed.
pub type Stage = draft | open | closed
