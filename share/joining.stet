// Whether people can create their own accounts. Everyone with an account sees the operators'
// contacts and plans, so a coordinator has to invite each of them.
pub const anyone_may_join = false
