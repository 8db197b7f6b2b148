// What a division costs, given the costs of its pieces.

pub type Cost = i128
