// A few counts only go up, so no proof can rule out that they overflow. Each would first need
// terabytes of memory or years of work. This is the panic that the decoder's claims allow.
pub fn count_is_full() -> never { panic("a count has outgrown any machine") }
