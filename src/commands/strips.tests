// Most of these tests use a strip of four tiles. This is what the commands say of one.
import ../samples { Sample }

pub const strip = Sample { columns: 4, rows: 1 }
pub const strip_line = "scan id=77 columns=4 rows=1\n"

// Its regions, with --region 2.
pub const left = "columns=0-1 rows=0-0"
pub const right = "columns=2-3 rows=0-0"

// Its maps, before and after its second tile is finished.
pub const first_map = "#o..\n\n. 2 empty   o 1 unfinished   # 1 complete   R 0 rescanned\n"
pub const second_map = "##..\n\n. 2 empty   o 0 unfinished   # 2 complete   R 0 rescanned\n"
