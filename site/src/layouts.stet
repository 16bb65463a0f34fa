// The ways that balconies are placed in a block that the page builds. These leave the ball many
// ways through, so two throws can make most changes.
//
// A survey depends on the balconies alone. It's too slow to make for each kept song as the page
// opens, or for a constant, so its results are written out here. layouts.tests checks every one,
// and shows what to write if the flight changes.
import ./block { WindowId }
import ./window_set { WindowSet }

// Each hex number in `passes` is a set of windows that one throw can pass, with a bit for each
// window.
pub type Layout { pub readonly balconies: List<WindowId>, passes: Text }

// What the throws that are easy enough for a hint can pass, if these balconies are a layout's.
pub fn easy_passes(balconies: [WindowId]) -> Set<WindowSet>? {
  layout = try layouts.first_where(layout => layout.balconies == balconies)
  layout.easy_passes()
}

pub fn Layout.easy_passes(self) -> Set<WindowSet> {
  Set.of(@passes.words().list().map(word => {
    bits = word.parse_digits(16) else panic("a pass is written in hex")
    WindowSet.matching(window => (bits >> window) & 1 == 1)
  }))
}

pub const layouts: List<Layout> = [
  Layout {
    balconies: [0, 1, 2],
    passes: """
      000 001 002 003 004 005 006 007 008 009 00a 00b 00c 00e 010 011 012 013 014 015 016 018 019
      01a 01b 01c 01d 020 021 022 023 024 026 028 029 02c 030 031 032 034 035 036 039 03a 03c 040
      044 046 048 049 04a 04b 050 052 054 056 058 05b 060 064 066 068 06c 072 076 080 081 084 088
      089 08c 090 091 092 094 099 09b 0a0 0a1 0a4 0a8 0a9 0ac 0b4 0b6 0c0 0c4 0cc 0d0 0d8 0d9 0e0
      0e4 0e8 0ec 100 101 103 108 109 10b 110 111 112 113 11a 11b 120 122 124 126 128 129 130 136
      140 148 160 168 180 181 188 189 190 1a1 1a8 1a9 1b0 1b4 200 210 212 216 220 224 232 236 240
      248 249 25a 25b 264 272 290 2a0 2a4 2b2 2c0 2d0 300 320 340 360 364 390 392 3b2 400 408 409
      420 424 444 448 449 460 464 480 488 489 490 491 492 494 499 4a0 4a4 4b4 4c8 4c9 4e4 501 508
      509 520 524 540 548 560 568 589 5a0 5a4 600 620 624 660 664 680 690 6c0 6c8 6c9 6d0 6e0 720
      760 790 800 808 809 810 812 813 81a 81b 840 848 888 889 890 89a 8d0 8d2 8da 900 909 91a 920
      924 932 936 940 948 949 980 990 a40 b00 b40 c00 c08 c09 c48 c80 c90 cd0 d08 d09 d48 d80 d88
      d90 da0 da4
      """,
  },
  Layout {
    balconies: [0, 1, 2, 7],
    passes: """
      000 001 002 003 004 005 006 007 008 009 00a 00b 00c 00d 00e 010 011 012 013 014 015 016 018
      019 01a 01b 01c 01d 020 021 022 023 024 025 026 028 029 02c 030 031 032 034 035 036 039 03a
      03c 040 046 048 049 04a 04b 050 052 054 056 060 066 068 06c 072 076 080 088 0a0 0a8 0a9 0ac
      0c4 0cc 0e0 0e4 0e8 0ec 100 103 108 10b 110 111 112 113 11a 11b 120 122 124 126 128 129 140
      148 160 168 181 188 189 1a1 1a8 1a9 1c0 1c8 1e0 1e8 200 208 209 212 216 220 224 236 240 248
      249 25a 25b 264 2a0 2a4 2c8 2e4 300 320 340 360 364 3a0 3a4 3e0 400 408 409 420 424 444 448
      460 464 480 488 489 4a0 4a4 501 508 509 520 540 548 560 568 620 624 660 664 6a4 720 760 780
      7a0 7c0 800 808 809 812 813 81b 820 824 840 848 888 889 8c8 8c9 900 909 920 924 932 936 940
      948 949 989 9a0 9c8 a40 b00 b40 c08 c09 c48 c89 cc0 cc8 d08 d09 d48 dc0 e00 e80 ec0 f80
      """,
  },
  Layout {
    balconies: [0, 1, 2, 10],
    passes: """
      000 001 002 003 004 005 006 007 008 009 00a 00b 00c 00e 010 011 012 013 014 015 016 018 019
      01a 01b 01c 01d 020 021 022 023 024 026 028 029 02c 030 031 032 034 035 036 039 03a 03c 040
      044 046 048 049 04a 04b 050 052 054 056 058 05b 060 064 066 068 072 076 080 081 084 088 089
      08c 090 091 092 093 094 096 098 099 09b 0a0 0a1 0a4 0a8 0a9 0ac 0b0 0b4 0b6 0c0 0c4 0cc 0d0
      0d8 0d9 0e0 0e4 0e8 0ec 100 101 103 108 109 10b 110 111 112 113 11a 11b 120 122 124 126 128
      130 136 140 148 160 180 181 188 189 190 1a1 1a8 1a9 1b0 1b4 200 210 212 216 224 232 236 240
      248 249 25a 25b 264 272 290 2a0 2a4 2b2 2d0 300 320 340 360 364 400 409 424 448 520 540 548
      560 624 664 700 720 724 740 760 764 800 809 810 812 813 81a 81b 840 848 888 889 890 89a 900
      909 91a 920 924 932 936 940 948 949 990 a40 b00 b40 c09 c40 c48 c49 d09 d40 d48 d49 e00 e40
      f00 f40
      """,
  },
  Layout {
    balconies: [1, 2, 6],
    passes: """
      000 001 002 003 004 005 006 007 008 009 00a 00c 00e 010 011 012 013 014 015 016 018 019 01a
      01b 01c 01d 020 021 022 023 024 026 028 029 02a 02c 030 031 032 034 035 036 039 03a 03c 040
      044 050 052 054 056 060 080 081 084 088 089 08c 090 091 092 093 094 099 0a0 0a1 0a2 0a4 0a8
      0a9 0ac 0b0 0b2 0b4 0b6 0c0 0c4 0d0 0e0 0e4 100 101 103 109 10b 110 111 112 113 11a 11b 120
      122 124 126 129 130 136 140 160 180 181 188 189 190 194 1a0 1a1 1a9 1b0 1b4 200 210 212 216
      220 224 232 236 240 250 252 256 290 292 296 2a0 2a4 2b2 2d0 300 320 340 390 392 3b2 400 408
      420 424 460 480 481 488 490 492 494 4a0 4a4 4b4 4c0 501 509 520 524 540 560 580 5a0 5a4 600
      620 624 640 680 690 6c0 6d0 720 760 790 800 801 808 810 812 813 81b 888 889 890 892 898 8d2
      900 91a 920 924 932 936 940 980 990 b00 b40 c00 c01 c08 c80 c90 c96 c99 d00 d01 d09 d40 d80
      d90 da0 da4
      """,
  },
]
