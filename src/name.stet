// The name of a plugin, a language or a kind of request.
pub type Name = Text where 1 <= it.size <= 64
