# stretches
Finds, counts and cuts out consecutive stretches whose signed amounts reach an exact total, in one
quantity or several at once.
