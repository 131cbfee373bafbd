// Whose connection it is. Subscribers are numbered in the order that they connect.
pub type Peer = controller | subscriber(Int)
