# A herbal of six leaves, the fourth of which has been cut out.
leaves 6
shot f01
shot f02
foldout f03        # leaf 2, opened out
slip f04           # a note between leaves 2 and 3
shot f05
retake f06         # f05 was blurred
shot f07
shot f08
turn
shot b01           # two leaves stick together after this one
shot b02
mark b02 3
slip b03
shot b04
foldout b05
shot b06
missing 4
retake f09 of f01
