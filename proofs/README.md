# A map of the proofs
The package's own README.md says what's proved, in a user's words. This page says where each of those rules is claimed, and how to read the claims. Run `stet prove` to check them all.

## How the proofs work
The pool's state is in shared words, which a claim on the real code can't name. So most proofs run that code on one thread, on a memory that's just a list of words (`SoloRam`, in core/proofs/solo.stet). That's why they only cover calls that don't overlap.

Beside the words, they keep a plain account of what the words mean:
- The `Ledger` (core/proofs/ledger.stet) says whether each slot is free, live or retired, and where each free one is stacked. `is_accounted` says that the words agree with it.
- The `Books` (proofs/books.stet) add where each retired node is waiting: in a batch, on a pile, or in a sweep's hands. They list the overflow after the seats' piles. `Books.are_kept` says that the words agree with all of that.

## What the names mean
For a real function `f`:

| Name | What it is |
|-|-|
| `f_alone` | It calls the real `f` with no other thread at work. Any claims on it are about bare words, and need no account. |
| `f_accounted` | It does what `f` does, and is given an account that agrees with the words, or makes one. It claims what `f` does to that account, and that they still agree. |
| `f_by_slot` | It says what one small step does to each slot's stamp and link, where `f_alone` speaks of addresses. |

An `f_accounted` calls the real `f` where it can. Where the proof needs an invariant or a step in the middle of `f`, it's a copy of `f`'s steps, and claims to be the `same as f_alone`. **If you change such a function, change its copy too,** or the proof fails. Don't merge the two. Two laws aren't tied to their calls like that. `new_pool_accounted` makes the parts that `Pool.new` does, and `allocate_from_stack` takes two of `allocate`'s steps. The rest of those calls is only tested.

A name such as `end_life_then_add_to_batch_accounted` covers two functions that are called in turn.

## Where each rule is claimed
These hold whatever other threads do, and are claimed on the real code.

| Rule | Claimed on | In |
|-|-|-|
| A sweep picks exactly the nodes that no span overlaps. | `Garbage.judge` | core/garbage.stet |
| A report counts each node rightly. | `Tally.add_node` | core/report.stet |
| A group that's larger than the capacity takes no slot. | `Member.allocate_group` | reclaim.stet |
| No handle comes round again. | `Format.next_handle` | core/handle.stet |

These hold where calls don't overlap.

| Rule | Claimed on | In |
|-|-|-|
| The slots add up, as the census reports. | `census_accounted` | core/proofs/accounts.stet |
| No slot is lost or freed twice. | `new_pool_accounted`, and each call's claim that the books are kept | proofs/members.stet, sweeping.stet and groups.stet |
| A new node never gets a live or retired node's slot. | `allocate_from_stack` | proofs/members.stet |
| A sweep frees the right slots. | `ordinary_sweep_accounted` | proofs/sweeping.stet |
| So do the sweeps that retiring and leaving make. | `retire_accounted`, `leave_accounted` | proofs/members.stet |
| A full sweep frees all that can be freed. | `full_sweep_accounted` | proofs/sweeping.stet |
| A group gets all of its nodes or none. | `allocate_group_accounted` | proofs/groups.stet |
| `retire` rejects a stale handle, and makes a live one stale. | `retire_accounted` | proofs/members.stet |
| `protect` rejects a stale handle. | `protect_any_handle`, with `is_live_accounted` | proofs/protection.stet, core/proofs/accounts.stet |
| A protected node is held back. | `protect_then_retire`, with `open_any_span` | proofs/protection.stet |

## The laws underneath
proofs/ has the laws about a member's whole calls. They rest on those in core/proofs/, which are about one structure each.

| In core/proofs/ | Its laws are about |
|-|-|
| stamps.stet | looking at a slot's stamp and retiring it, in bare words |
| stacks.stet | popping and pushing free slots, in bare words |
| accounts.stet | the ledger's tie to the words, and allocating, retiring and the census |
| dealing.stet | a new table of slots |
| freeing.stet | freeing a sweep's slots |
| counting.stet | counting the free slots for a group |
| taking.stet | taking a group's slots, and then filling each in |
| adoption.stet | batches, piles and the overflow |

The laws in stamps.stet and stacks.stet, and `record_then_recall` in adoption.stet, look as if later ones cover them. They say more, since they hold for any contents of memory, and the later ones only where an account agrees with it.

proofs/found/ has the results of slow searches, which `stet prove` saves to be quicker next time.
