# Notes

## Open questions for the owner
1. **How long can a train go unreported?** A missed step only shows when the train is next
   reported, so no window could ever be final without some bound. The spec gives none. The caller
   sets three, with no defaults: `max_silence`, `max_unseen` and `max_stand`.
2. **Does the feed announce a relabeling?** We assume so. A label that changes without a message
   can't be told from two trains that both had steps missed, so it's taken as that: two runs, and
   less quiet time.
3. **Can the service say that a section is empty?** A train whose arrival was missed may be standing
   in any section. So a window waits until every section of its site has been used again, or is
   said to be vacant, or `max_stand` has passed. For a site with a seldom used siding, that's slow.
4. **Can the service put messages in time order?** We assume so, and refuse a late one.

## Rules that must always hold
1. A quiet window never overlaps a time when a train was, or may have been, in any section of the
   site.
2. When a missed step allows several routes, all of them count as possibly occupied.
3. A feed outage never counts as quiet time.
4. A window that I've been given is final: nothing that the feed says later takes it back, and I'm
   never given the same time twice.
5. I'm told of all the time that's known to be quiet, and each window names what opened and closed
   it.
6. A train stays one run through a relabeling or a missed step, and each run is reported once.
