Old reading order:
  leaf  front  back
  1     f01    b04
  2     f02    b03
  3     f04    b02
  4     f05    b01

New reading order:
  leaf     front  back
  1        f01    b04
  1.slip1  f02    b03
  2        -      -
  3        f03    b01

Images with different names:
  image  old  new
  f02    2r   1.slip1r
  f05    4r   -
  b01    4v   3v
  b02    3v   2v
  b03    2v   1.slip1v

Replaced shots: none

Shots set aside:
  image  page  why
  f04    3r    rejected: out of focus
  f05    -     extra
  b02    2v    rejected: thumb in view

Shots with no label: none

Counts that disagree: none

Pages that need another photograph:
  side   pages
  front  2r
  back   2v
