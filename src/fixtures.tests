// The county that the tests share. Its sites are ridge, quarry, town and lake, and its central
// transmitter overlaps both north and south.
import json
import ./county { County }

pub const county_file: [u8] = embed "../county.json"

pub fn sample_county() -> County { json.decode<County>(county_file) }

pub const ridge = 0
pub const lake = 3
