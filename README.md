# Church Forest Renewal

Grows a small church forest tree by tree for a century, and compares walls, planting and watering by
whether young trees replace the old canopy.
