# A game in progress, in the order that its objects were allocated.
@world World hero=@ann village=@millbrook day=212
@village_name Name "Millbrook-under-Hill"
@ann Hero name=@ann_name weapon=@dawn bag=@bag companion=@biscuit gold=1450 health=87
@ruby Gem worth=900
@ann_name Name "Ann the Bold"
@dawn Sword name=@dawn_name gem=@ruby damage=42
@dawn_name Name "Dawnbreaker"
@millbrook Village name=@village_name stable=@stable
@bag Bag @opal @jade
@opal Gem worth=120
@jade Gem worth=75
@stable Stable @biscuit
@biscuit Pet name=@biscuit_name age=3
@biscuit_name Name "Biscuit"

# Garbage: a sword that Ann threw away, and a gem that she sold.
@rusty Sword name=@rusty_name damage=3
@rusty_name Name "Rusty"
@sold Gem of @bag worth=10
