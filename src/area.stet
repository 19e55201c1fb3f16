// A part of the workshop.

pub type AreaName = Text
  where not it.is_blank() and it.char_count() <= 40, "Enter a name of up to 40 characters."

pub data Area { name: AreaName }
