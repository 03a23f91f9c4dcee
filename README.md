# tallies

Subsamples, thins and splits tables of counts directly, in time that depends on the number of categories even when they hold billions of units.
