# Reviews

## 2027-01-08, of 809ec21
One bug, of time. I saw no panic, and no answer that the rules forbid. Below, an offer is written
(link, step, cost, limit), and the target and the options are the defaults unless they're given.

### Bug: `buy` takes minutes to choose among 16 links, on a network of 18 nodes
**Input.** Node 0 can be joined to any of 16 sites, each of which already has a link to node 1. For
each i from 0 to 15, link 2i runs from 0 to 2 + i with a capacity of 0, link 2i + 1 runs from 2 + i
to 1 with 100, and there's an offer (2i, 400, 1, 1). There's a demand of 800 from 0 to 1.
- A: the links are two-way, and there's also a demand of 1 from 2 + i to 2 + j, for each j < i.
- B: the links are one-way, and there's no other demand.

**Right answer.** A cheapest order, in seconds. For B that's any eight of the links. README.md gives
3 s for a network with as many purchases (65,536), and 10 s for 100 nodes, and warns of nothing here.

**What it did.** A hadn't returned when I stopped it after **560 s**. B gave the right order after
**92 s and 99 s**, in two runs. With limits of 2, which allow more purchases, A takes 0.13 s and B
0.01 s. B with steps of 100 takes 0.02 s. B with 10, 12 and 14 sites, and a demand of 50 for each,
takes 0.06 s, 0.6 s and 7 s.

It doesn't need ties or unbuilt links. With two-way links of 10 and of 80 + (7i mod 41), costs of
50 + (13i mod 51) and one demand of 900, it took 90 s.

### For the owner to decide
The rules allow each of these, but they could hurt a planner. *Fabric* is `fabric(20)` from
src/samples.tests, which has 121 links and carries exactly 8,000 from node 0 to node 3.
1. **Raising a limit can make the order 31 times as dear.** Take README.md's example of buying, with
   the offers (0, 10, 3, 5), (1, 10, 5, 5) and (2, 1000, 500, 1). It buys [2, 2, 0] for 16. Raise the
   two limits of 5 to 1,000, and it buys [0, 0, 1] for 500, with a floor of 10. That's within "one
   step of every offer". Should a small problem do better?
2. **`share_places` can do nothing, and no field says so.** The demo's six cities with two places
   give 5000000000000000/7510713239984623, the very number that the ticket complains of, where its
   rule gives 33/50. With three places, and demands of 290, 170, 160 and 410, they give
   2500000000000000/10247091910798727. That's about 0.244, so a share above README.md's "about 0.2"
   isn't safe either. This is the open question in NOTES.md.
3. **`max_rounds` can take a finished plan's share to 0.** One link of 1 with a demand of 3 finishes
   in round 33. With 0 places, its share is 0 if `max_rounds` is 33, and 1/3 if it's 34.
4. **Above 32 links, traffic that already fits can be called out of reach, or be sold more.** Fabric
   with a demand of 8,000 and no offers is `:out_of_reach`, with a bound of 1.00008. With an offer
   (link, 400, 1, 1) on each of links 1 to 120, it buys six steps, though none is needed.
5. **Without `exact_prices`, the first link listed can be useless,** as README.md warns. Fabric with
   a demand of 16,000 lists link 0 first, and enlarging that gains nothing.
6. **Is this still "minutes at most" for 100 nodes?** Join each node i to i + 1, i + 7 and i + 23
   (mod 100), by two-way links of 400, numbered by that distance and then by i. Give link e the offer
   (e, 100, 10 + (37e mod 91), 1000). One demand of 100,000 from 0 to 50 takes 129 s, where 9,900
   small ones take 16 s. Another backbone, with 600 one-way links and 400 demands, took 332 s, and
   one with an offer between every two nodes took 410 s.

### What I tried
I called the built library from a driver that isn't committed, with up to four runs at once on four
cores.
- About 35,000 drawn problems of up to 12 links, 11,000 of 18 to 32, and 3,300 of 36 to 60, of which
  1,000 were bought for with `exact_prices`. They had ties, unbuilt links, free steps, sizes up to
  10^15, every number of places, limits on rounds, and targets at and near what can just be reached.
  The smallest also had tolerances down to 0.000001.
- The routes, loads and rounding were audited in exact fractions. A separate exact linear program
  checked the smallest problems' bounds, and the promised limits on the floor and the cost for those
  and for any with one or two sources.
- About 30 purchases for 100 nodes: rings, grids, maps, full meshes, a hub, parallel links and
  several offers on a link. Also capacities, costs and limits of 2^63 - 1.
