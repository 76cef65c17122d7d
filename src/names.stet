// What people call their shops, machines, programs and keys.
pub type Name = Text where 1 <= it.char_count() <= 100
