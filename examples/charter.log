# A charter of two leaves.
leaves 2
shot f01           # raking light
retake f02         # diffuse light
retake f03         # from both sides
shot f04
turn
shot b01
shot b02
keep f01           # the raking light was best
