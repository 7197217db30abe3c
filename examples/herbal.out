Old reading order:
  leaf  front  back
  1     f01    f09
  2     f02    b06
  3     f03    b05
  4     f04    b04
  5     f06    b03
  6     f07    b02
  7     f08    b01

New reading order:
  leaf     front      back
  1        f09        b06
  2        f02        b04
  2.fold1  f03        b05
  2.slip1  f04        b03
  3        f06        b02
  4        (missing)
  5        f07        -
  6        f08        -

Images with different names:
  image  old  new
  f03    3r   2.fold1r
  f04    4r   2.slip1r
  f05    5r   3r
  f06    5r   3r
  f07    6r   5r
  f08    7r   6r
  b01    7v   -
  b02    6v   3v
  b03    5v   2.slip1v
  b04    4v   2v
  b05    3v   2.fold1v
  b06    2v   1v
  f09    1v   1r

Replaced shots:
  image  page  replaced by
  f01    1r    f09
  f05    3r    f06

Shots with no label:
  image  shows
  b01    back of a leaf

Counts that disagree:
  where                                    counted  expected
  backs between the back cover and leaf 3  1        2

Pages that need another photograph:
  side  pages
  back  5v to 6v
