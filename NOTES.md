# Notes

## Open questions
- **The spec gives no agronomy.** The figures for ripening, drying and crop loss are plausible for the Great Plains, but no agronomist has checked them.
- **May anyone book?** Anyone who signs up can, and an earlier booking has no priority over a riper field. So a new booking can push another farm out of its window, which that farm's record then shows. The boss can cancel any booking.
- **Is a window for the crew's first arrival only?** It is here. Later visits show in each field's forecast, and carry no promise.

## Rules that must always hold
1. The crew is never scheduled on my field before it is predicted ripe, or on a day when it is predicted wet.
2. My acres cut and my acres remaining always add up to the field's size, and every remaining acre is either scheduled once or shown as unscheduled.
3. Whenever a revision pushes my farm outside its promised window, my record shows the cause.
4. Otherwise my window only narrows, and it always holds the expected arrival.
5. No machine is in two places at once, or is anywhere before it could have driven there.
6. Only the boss and I can see or change my booking, and only the boss enters weather, machines and cuts.
