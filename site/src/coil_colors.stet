// style.css has this many colors for coils, as the classes coil-0 to coil-7.
pub const color_count = 8

// The number in a coil's class. The colors repeat if there are more coils.
pub fn color_of(coil: Size) -> Int { coil % color_count }
