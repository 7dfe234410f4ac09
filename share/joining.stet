// Whether people can create their own accounts. They can't, since someone with a second account
// could use it to see an example's grades before giving her own. The chief invites each of them.
pub const anyone_may_join = false
