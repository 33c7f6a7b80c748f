# Orientation sheet. Angles are in decimal degrees, and # begins a comment.

latitude = ?     # north is positive
longitude = ?    # east is positive
utc_offset = ?   # how far your watch was ahead of universal time, such as -7 or +5:30
declination = ?  # from a chart or a field model, where east is positive
tolerance = 3    # the largest disagreement to accept

# Write a line for each core, with ? for a reading that you don't have yet.
# The shadow angle runs clockwise from the shadow to the core's direction.
#
# For the lab's list, two more words may follow, in either order:
#   plunge:42.5              degrees below horizontal, from -90 to 90, or plunge:? if it's unknown
#   use:sun or use:magnetic  the compass that you trust for this core
#
# core    date        time   shadow  magnetic
# RA04-1  2026-07-14  9:42   123.5   31        plunge:42.5
