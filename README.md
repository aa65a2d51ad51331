# Alternating air mattress

A simulated pressure-relieving mattress, which a hospice's workshop software drives over TCP.
