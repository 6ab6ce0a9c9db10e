name,from_r,from_g,from_b,to_r,to_g,to_b,skin,important
dress front,238,238,240,242,241,231,,yes
dress fold,205,206,212,215,212,206,,yes
dress shadow,168,170,180,180,174,174,,yes
veil,224,225,230,230,229,223,,
bride cheek,222,178,160,227,183,156,yes,yes
bride forehead,232,194,176,237,200,171,yes,
bride arm,198,152,134,205,155,128,yes,
groom cheek,142,98,78,150,96,70,yes,yes
groom forehead,160,114,92,168,113,84,yes,
groom hand,112,76,62,118,72,55,yes,
guest cheek,188,140,110,195,142,105,yes,
guest neck,84,56,46,88,51,39,yes,
suit,34,38,56,38,34,48,,
suit lapel,22,22,26,23,18,21,,
gray card,120,121,124,129,120,117,,
stone,82,83,86,89,79,77,,
roses,172,36,56,175,36,47,,
peonies,226,150,170,229,155,164,,
lavender,132,120,182,142,122,173,,
leaves,66,108,56,75,102,51,,
lawn,120,156,72,132,155,68,,
eucalyptus,128,162,150,141,164,145,,
sky,126,168,222,139,173,213,,
tie,48,72,148,53,70,138,,
teal sash,24,126,146,34,124,139,,
gold ring,212,176,84,238,214,138,,
sunflower,232,196,44,235,194,46,,
oranges,220,124,46,222,124,43,,
wine,94,30,58,96,30,48,,
oak pew,126,88,50,132,84,45,,
