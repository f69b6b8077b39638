// What a guide prepares for a group.
import json { Json }
import unicode
import ./setup { Setup }

pub const longest_name = 40

pub type Name = Text where 1 <= it.char_count() <= longest_name and unicode.trim(it) == it

pub data Lesson is Json { name: Name, setup: Setup }
