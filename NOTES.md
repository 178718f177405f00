# Notes

## Open questions about the spec
- **What do requests and replies look like?** The spec says only that they're numbered lines. Here a request starts with its number, and a reply starts with the same number. A worker that speaks anything else needs a wrapper.
- **How slow is too slow, and how many replies may be missing?** The spec gives no figures. Here the user sets a percentile and a delay, and no reply may be missing.
- **Should a worker's ending count against its rate?** The spec lists three tests, and that isn't one. So a worker that answers everything in time and then crashes has passed, and the crash is printed beside it.

## Rules that must always hold
1. Delay is measured from when a request was due, even if a full pipe held it back.
2. Every request is counted once, as answered, unanswered or unsent.
3. The recommended rate is one that was tried and passed, and nothing slower has failed.
4. A rate never passes with a reply missing, too many replies late or a backlog that keeps growing.
5. The timetable is fixed: no request goes early, and a slow worker doesn't move it.
6. Each trial has a fresh worker, and no worker can hang the search or outlive it.
