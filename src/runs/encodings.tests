// Files in UTF-8, Latin-1 and UTF-16.
import server/scenarios { read_file, run_command, write_file }
import ../main { inputs, refused, stems, with_tool }
import ./listings { Listing, as_json, pulpwood }

test "Finnish names match between Latin-1 and UTF-8, with or without its mark" with scenarios {
  with_tool(() => {
    write_file("stems", concat([
      "stem;species;position_cm;diameter_mm\n1;M",
      [0xe4],
      "nty;0;90\n1;M",
      [0xe4],
      "nty;350;80\n",
    ]))
    finnish = as_json([Listing { ..pulpwood, species: "MÄNTY" }])
    write_file("prices", "\u{feff}{finnish}")
    expect run_command(inputs).stdout.contains("Stem 1, mänty")
  })
}

fn utf16(text: Str, is_big_endian: Bool) -> List<u8> {
  var bytes = List<u8>()
  for char in "\u{feff}{text}".chars {
    if is_big_endian { bytes.put_be16(u16(Int(char))) } else { bytes.put_le16(u16(Int(char))) }
  }

  bytes
}

test "a file that's saved as UTF-16 is refused as such" with scenarios {
  file = each("stems", "defects", "cuts", "prices")
  is_big_endian = each(false, true)
  is_empty = each(false, true)
  with_tool(() => {
    text = read_file(file) else panic("it was written")
    write_file(file, utf16(if is_empty { "" } else { text }, is_big_endian))
    expect run_command("{inputs} -o day.svg")
      == refused(1, "{file}: the file is UTF-16, so save it as UTF-8")
    expect read_file("day.svg") is none
  })
}

test "UTF-16 with no mark isn't recognized" with scenarios {
  with_tool(() => {
    write_file("stems", utf16(stems, is_big_endian: each(false, true))[2..])
    expect run_command(inputs) == refused(1, "stems: there's no column stem")
  })
}

test "a file that has only part of a mark is read as Latin-1" with scenarios {
  heading: [u8; 2] = each([0xff, 0xff], [0xfe, 0xfe], [0xff, 'x'], [0xfe, 'x'], [0xef, 0xbb])
  with_tool(() => {
    plain = run_command(inputs)
    write_file("defects", concat([heading, ",stem,defect,from_cm,to_cm\n,1,crook,100,130\n"]))
    expect run_command(inputs) == plain
  })
}

const not_as_marked = "the file is marked as UTF-8 but isn't, so save it again as UTF-8"

test "a stems file with UTF-8's mark and a note in Latin-1 is refused as such" with scenarios {
  with_tool(() => {
    write_file("stems", concat([
      "\u{feff}stem,species,position_cm,diameter_mm,note\n1,birch,0,200,\n1,birch,350,185,hyv",
      [0xe4],
      "\n",
    ]))
    expect run_command(inputs) == refused(1, "stems: {not_as_marked}")
  })
}

test "any file that's marked as UTF-8 is read as that, or refused if it isn't" with scenarios {
  file = each("stems", "defects", "cuts", "prices")

  // These are Latin-1's ä, a letter that's cut short, and a surrogate.
  cases: List<List<u8>> = [[0xe4], [0xc3], [0xed, 0xa0, 0x80]]
  stray = each(cases)
  with_tool(() => {
    plain = run_command(inputs)
    text = read_file(file) else panic("it was written")
    write_file(file, "\u{feff}{text}")
    expect run_command(inputs) == plain

    write_file(file, each(concat(["\u{feff}", stray, text]), concat(["\u{feff}", text, stray])))
    expect run_command("{inputs} -o day.svg") == refused(1, "{file}: {not_as_marked}")
    expect read_file("day.svg") is none
  })
}
