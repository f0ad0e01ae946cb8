# Reviews

## 2027-01-08, of 809ec21
One bug, of time. I saw no panic, and no answer that the rules forbid. Below, an offer is written
(link, step, cost, limit), and the target and the options are the defaults unless they're given.

### Bug: `buy` takes minutes to choose among 16 links, on a network of 18 nodes
**Input.** Node 0 can be joined to any of 16 sites, each of which already has a link to node 1. For
each i from 0 to 15, link 2i runs from 0 to 2 + i with a capacity of 0, link 2i + 1 runs from 2 + i
to 1 with 100, and there's an offer (2i, 400, 1, 1). There's a demand of 800 from 0 to 1.
- A: the links are two-way, and there's also a demand of 1 from 2 + i to 2 + j, for each j < i.
- B: the links are one-way, and there's no other demand.

**Right answer.** A cheapest order, in seconds. For B that's any eight of the links. README.md gives
3 s for a network with as many purchases (65,536), and 10 s for 100 nodes, and warns of nothing here.

**What it did.** A hadn't returned when I stopped it after **560 s**. B gave the right order after
**92 s and 99 s**, in two runs. With limits of 2, which allow more purchases, A takes 0.13 s and B
0.01 s. B with steps of 100 takes 0.02 s. B with 10, 12 and 14 sites, and a demand of 50 for each,
takes 0.06 s, 0.6 s and 7 s.

It doesn't need ties or unbuilt links. With two-way links of 10 and of 80 + (7i mod 41), costs of
50 + (13i mod 51) and one demand of 900, it took 90 s.

### For the owner to decide
The rules allow each of these, but they could hurt a planner. *Fabric* is `fabric(20)` from
src/samples.tests, which has 121 links and carries exactly 8,000 from node 0 to node 3.
1. **Raising a limit can make the order 31 times as dear.** Take README.md's example of buying, with
   the offers (0, 10, 3, 5), (1, 10, 5, 5) and (2, 1000, 500, 1). It buys [2, 2, 0] for 16. Raise the
   two limits of 5 to 1,000, and it buys [0, 0, 1] for 500, with a floor of 10. That's within "one
   step of every offer". Should a small problem do better?
2. **`share_places` can do nothing, and no field says so.** The demo's six cities with two places
   give 5000000000000000/7510713239984623, the very number that the ticket complains of, where its
   rule gives 33/50. With three places, and demands of 290, 170, 160 and 410, they give
   2500000000000000/10247091910798727. That's about 0.244, so a share above README.md's "about 0.2"
   isn't safe either. This is the open question in NOTES.md.
3. **`max_rounds` can take a finished plan's share to 0.** One link of 1 with a demand of 3 finishes
   in round 33. With 0 places, its share is 0 if `max_rounds` is 33, and 1/3 if it's 34.
4. **Above 32 links, traffic that already fits can be called out of reach, or be sold more.** Fabric
   with a demand of 8,000 and no offers is `:out_of_reach`, with a bound of 1.00008. With an offer
   (link, 400, 1, 1) on each of links 1 to 120, it buys six steps, though none is needed.
5. **Without `exact_prices`, the first link listed can be useless,** as README.md warns. Fabric with
   a demand of 16,000 lists link 0 first, and enlarging that gains nothing.
6. **Is this still "minutes at most" for 100 nodes?** Join each node i to i + 1, i + 7 and i + 23
   (mod 100), by two-way links of 400, numbered by that distance and then by i. Give link e the offer
   (e, 100, 10 + (37e mod 91), 1000). One demand of 100,000 from 0 to 50 takes 129 s, where 9,900
   small ones take 16 s. Another backbone, with 600 one-way links and 400 demands, took 332 s, and
   one with an offer between every two nodes took 410 s.

### What I tried
I called the built library from a driver that isn't committed, with up to four runs at once on four
cores.
- About 35,000 drawn problems of up to 12 links, 11,000 of 18 to 32, and 3,300 of 36 to 60, of which
  1,000 were bought for with `exact_prices`. They had ties, unbuilt links, free steps, sizes up to
  10^15, every number of places, limits on rounds, and targets at and near what can just be reached.
  The smallest also had tolerances down to 0.000001.
- The routes, loads and rounding were audited in exact fractions. A separate exact linear program
  checked the smallest problems' bounds, and the promised limits on the floor and the cost for those
  and for any with one or two sources.
- About 30 purchases for 100 nodes: rings, grids, maps, full meshes, a hub, parallel links and
  several offers on a link. Also capacities, costs and limits of 2^63 - 1.

## 2027-01-09, of 4603180
Two bugs, both of time. The last review looked mostly at `buy` and `share_places`, so this one
looked mostly at `solve`. I saw no panic, and no answer that the rules forbid. The options are the
defaults unless they're given.

### Bug 1: links that aren't built take `solve` from 3 seconds to 17 minutes, on 100 nodes
**Input.** Join each node i to i + 1, i + 7 and i + 23 (mod 100), by two-way links of 400, numbered
by that distance and then by i. Then list every link that could be built: for each i, and each j < i
that it isn't joined to, add a two-way link from i to j with a capacity of 0. There are 4,650 of
those. For each i below k, there's a demand of 10 + i from i to (37i + 50) mod 100.

**Right answer.** A plan in seconds. NOTES.md invites links of capacity 0 for those that aren't
built yet. They carry nothing, so the best share is the same as without them. README.md gives 0.6 s
for 100 nodes, and doesn't warn that such links cost time. With 9,900 demands, between every two
nodes, this same network takes 5 s.

**What it did.** The plans were right, but they took this long:

| Demands (k) | Without the unbuilt links | With them |
|-:|-:|-:|
| 1 | 0.01 s | 6 s |
| 20 | 0.2 s | 125 s |
| 50 | 2.7 s | **1,015 s** |
| 100 | 2.7 s | 471 s |

- With just every fifth unbuilt link, 50 demands take 110 s.
- With capacities of 1 in place of 0, 20 demands take 275 s.
- With 200 nodes joined in the same way, and one demand of 1,000 from 0 to 100, it takes 81 s with
  the unbuilt links and 0.01 s without.
- `buy` suffers too, though NOTES.md promises "minutes at most" for 100 nodes. Take the 50 demands at
  20 times their amounts, and for e = 0, 500, …, 4,500, an offer on link 300 + e of one step of 400,
  at a cost of 10 + (37e mod 91). It said `:out_of_reach` after **1,404 s**. If only those ten
  unbuilt links are listed, it says so in 6 s.

### Bug 2: `exact_prices` takes minutes where one link is the bottleneck and the rest have room
**Input.** All links are one-way. Link 0 runs from node 3 to node 4, with a capacity of 200w. For
each p below 3w, there's a link of 400 from node p / w (rounded down) to node 5 + p, and another from
there to node p / w + 1. That's three hops of w paths each, and then link 0. There's one demand of
1,000 from 0 to 4, and `exact_prices` is on.

**Right answer.** A bound of w / 5 and a price on link 0 alone, in seconds. Each hop has twice the
capacity that it needs, and README.md says that the option is "quick where a few links are the
bottleneck and the rest have room". Without the option, w = 300 gets that bound and that price in
0.2 s, but `has_exact_prices` is false, so README.md tells a planner to turn the option on.

**What it did.** It took 3 s for w = 100, and **271 s** for w = 200, which has 1,201 links. For
w = 300 it hadn't returned when I stopped it after **560 s**. With link 0 at 100w, so that the hops
are only a quarter full, w = 300 takes 102 s.

### For the owner to decide
README.md's "Speed" allows each of these, but a planner may not expect them.
1. **Traffic into a hub takes 600 times as long as traffic out of it.** For i from 1 to 10,000, join
   node i to node 0 by a two-way link of 100 + (37i mod 901). Demands of 1 + (i mod 10) from 0 to
   each i take 0.24 s. The same demands from each i to 0 take 143 s, though each has only one path.
2. **A tolerance of 0.001 can cost far more than ten times the work, even for one demand.** One drawn
   network of 30 nodes and 149 links took 185,433 rounds and 32 s. At that tolerance, several drawn
   purchases for 20 or 30 nodes hadn't returned after 20 s. README.md's warning of slow tolerances
   only gives 0.000001 as its example.

### What I tried
I called the built library from a driver that isn't committed, with up to four runs at once on four
cores. Of the runs that were stopped, I know only the time. The drawn problems' routes and loads
were audited in exact fractions, along with their order, loops and repeats.
- About 35,000 drawn plans and 7,500 drawn purchases, for up to 50 nodes and 400 links. They mixed
  sizes from 1 to 10^17, unbuilt and parallel links, and limits on rounds from 1 to 2^63 - 1, with
  tolerances from 0.001 to the largest that can be given.
- About 26,000 more of 10 to 32 links, with tolerances from 0.000001 to 0.0001. All finished, the
  slowest in 9 s.
- About 164,000 small networks full of ties and unbuilt links, with `exact_prices`, against a
  separate maximum flow. With one demand, the bound was always exact, and the first link listed
  helped whenever any one link did. In an outage, the first link ended it whenever any one link did,
  and the prices were as equal as NOTES.md says.
- Chains, rings and stars of up to 100,000 nodes, grids of up to 1,024, and outages on chains, stars
  and grids. Purchases in bits a second with steps of 1, and with free steps, 3,200 offers, bundles
  of 50 links or 100,000 demands.
- README.md's two programs, in a new project made with `stet add`, which print what it shows. From
  there, targets of 10^400, 10^-400 and 1 ± 10^-400.
