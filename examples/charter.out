Old reading order:
  leaf  front  back
  1     f03    b02
  2     f04    b01

New reading order:
  leaf  front  back
  1     f01    b02
  2     f04    b01

Images with different names: none

Replaced shots:
  image  page  replaced by
  f02    1r    f01
  f03    1r    f01

Shots with no label: none

Counts that disagree: none

Pages that need another photograph: none
