# How many whole years each family has to stay away from a field.
family Nightshades: wait 3
family Brassicas: wait 3
family Alliums: wait 4
family Legumes: wait 2
family Cucurbits: wait 2
family Umbellifers: wait 3
family Grasses: wait 1

# Each crop's family, and its season from sowing to clearing.
crop Clover: Legumes, Mar-Nov
crop Potatoes: Nightshades, Apr-Sep
crop Tomatoes: Nightshades, May-Oct
crop Garlic: Alliums, Oct-Jul
crop Leeks: Alliums, May-Feb
crop Peas: Legumes, Mar-Jul
crop Cabbage: Brassicas, Apr-Oct
crop Kale: Brassicas, Jun-Dec
crop Squash: Cucurbits, May-Oct
crop Carrots: Umbellifers, Apr-Oct
crop Sweet corn: Grasses, May-Sep

# What may follow what. A family's name stands for all of its crops.
after Clover: Nightshades, Sweet corn
after Potatoes: Garlic, Leeks
after Tomatoes: Garlic, Carrots
after Garlic, Leeks: Peas, Carrots
after Peas: Brassicas
after Brassicas: Squash, Carrots
after Squash: Clover, Peas
after Carrots: Clover, Peas
after Sweet corn: Potatoes, Squash

want: Potatoes, Tomatoes, Garlic, Leeks, Peas, Cabbage, Kale, Squash, Carrots

# How many fields a crop or a family needs each year: at least so many, or a range.
need Potatoes: 1
need Carrots: 1
need Brassicas: 0-2

# What each field has grown, oldest first. The last crop is this year's. The longest wait is 4, so
# each lists five.
field Top Meadow: Peas, Cabbage, Squash, Clover, Potatoes
field Long Acre: Clover, Potatoes, Garlic, Peas, Cabbage
field Pond Field: Leeks, Peas, Cabbage, Squash, Clover
field Barn Side: Squash, Clover, Tomatoes, Garlic, Peas
field Orchard End: Potatoes, Leeks, Peas, Kale, Squash
field Low Ground: Carrots, Clover, Potatoes, Garlic, Peas
