# sowcycles

Rebuilds each sow's breeding cycles from barn records.
