# A psalter of three leaves.
leaves 3
shot f01
shot f02
shot f03
retake f04
shot f05
turn
shot b01
shot b02
slip b03
shot b04

# Found on looking through the images.
amend f02 slip            # a note after leaf 1
skip before f03           # leaf 2 was missed
amend f05 extra           # the color chart
reject f04 out of focus
reject b02 thumb in view
