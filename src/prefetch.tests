test largest_page_at {
  0x1000    => 0x1000
  0x3000    => 0x1000
  0x6000    => 0x2000
  0x50_0000 => 0x10_0000
}
