// Money is counted in whole kobo, of which a naira has 100.
pub type Kobo = Int where 0 <= it
