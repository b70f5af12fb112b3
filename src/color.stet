// A color, in the units of the frames that it comes from.
pub data Color { red: u16, green: u16, blue: u16 }
