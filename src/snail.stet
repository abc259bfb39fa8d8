// A player's snail.

pub type Name = Text where 2 <= it.size <= 16 and it.bytes.all(byte => byte is 'a'..='z')

pub data Snail { password_hash: Text }
