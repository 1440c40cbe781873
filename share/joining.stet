// Whether people can create their own accounts. They can't, since a stranger's made-up trips would
// change everyone's times. A dispatcher invites each of them.
pub const anyone_may_join = false
