# Reviews

## 2027-01-08, after "Send a copy to"

Below, ⇥ is a tab and ⏎ is a line break. Each case starts with an Add step, Invited, and a Subtract step, Replied. "No warning" means that Review shows 0 and that nothing else on the page objects.

### What I tried

- About 65 odd pastes through the parser: headers, CSV, spreadsheet rows, quotes, notes, bullets and other scripts. On the page, 13 pairs of pastes into one box.
- The proved rules, in Chromium. On 200 random mailings with names, shared teams and a copy, I compared every batch's copied text with a plain model. They agreed on who's in, the limit, the highest team and the copy.
- Odd batch sizes, 15 odd values in **Send a copy to**, and copying a batch twice. Resizing halfway through sending, **Subtract the copied** and then a fix, **New mailing** with Undo and Redo, two tabs, a reload, full storage and 300 random steps.
- 10,000 people with 1,000 names and 100 teams. The counts were right, and that whole test took 20 seconds.

I found two bugs, both in reading lists, and none in **Send a copy to**.

### Bugs

**1. A second paste runs into the first, and someone on Never send is mailed with no warning.**

- *Input:* Invited is `Ann Lee <ann@firm.com>; Bo Chan <bo@firm.com>; Cy Day <cy@firm.com>`. Paste the row `Ann Lee⇥Left in May` into Never send, and then the row `Bo Chan⇥Left in June`. Neither ends with a line break.
- *Right:* only cy@firm.com is left. README.md says "A paste that would run into the recipient beside it gets a line of its own", and that rows and names with no address are fine.
- *Got:* the box holds `Ann Lee⇥Left in MayBo Chan⇥Left in June`, and the batch copies as `bo@firm.com; cy@firm.com`.
- Replied does the same. Bo is also lost with no warning if `Bo Chan` is pasted after `Ann Lee⇥ann@firm.com⇥Sales`, or after a header that ends with `Subject: RE: Party`, or if his row is pasted after `Ann Lee⇥Accepted⇥`. Pasting `Bo Chan` after `Ann Lee` gives `Ann LeeBo Chan`, which loses both, though Review does list that one.

**2. A lone name is swallowed by the next person, who has a full name of their own, and is mailed with no warning.**

- *Input:* Invited is `Dan Smith <dsmith@firm.com>; Daniel Jones <dan@firm.com>; Cy Day <cy@firm.com>`. Never send is `Dan Smith⏎Daniel Jones <dan@firm.com>`.
- *Right:* only cy@firm.com is left, as it is with a semicolon in place of the line break. A name on Never send keeps out everyone it fits. The finer point that the owner accepted is about a name just above its own mailbox, as with `Bo Lee⏎lee@firm.com`. Here the address came with somebody else's name.
- *Got:* Never send says "1 address", and the batch copies as `dsmith@firm.com; cy@firm.com`.
- The same happens with `Dan Smith, "Jones, Daniel" <dan@firm.com>` on Replied, and with `John Smith, Jane Doe <jsmith@firm.com>` on Never send. On an Add step, `Dan Smith, Daniel Jones <dan@firm.com>` adds one person and doesn't ask about the other. With **Copy names too**, it copies as `"Dan Smith, Daniel Jones" <dan@firm.com>`.

### For the owner to decide

These look deliberate, and README.md gives most of them, but each could hurt a user.

1. **New mailing weakens a name on Never send.** `Ann Lee` there matches ann@firm.com, and New mailing settles her as that address. If the next mailing invites `Ann Lee <ann.lee@firm.com>`, that address is mailed with no warning, though it would have been kept out the day before. If the name kept out two addresses, New mailing keeps neither. They're mailed if they're next pasted without names, though Review does list the name.
2. **Copy names too sends a spreadsheet's other columns to the recipients.** The row `ann@firm.com⇥Ann Lee⇥On sick leave` copies as `"Ann Lee On sick leave" <ann@firm.com>`. The batch does show that name first.
3. **Other entries on Never send that let Bo be mailed with no warning:** `ann@firm.com Bo Chan`, `1.bo@firm.com`, `Sent: Bo Chan`, and names across one row, as in `Ann Lee⇥Bo Chan⇥Cy Day`. So does pasting `Bo Chan` after an entry that ends with a space, or an address after `Bo Chan` and a space.
4. **`Ann Lee: alee@firm.com` gives the address no name,** since the words are taken for a group's. Beside `Ann Lee <ann@firm.com>`, an `Ann Lee` on Never send blocks only ann@firm.com, with no warning.
5. **The ticket asks for a copy of every batch, and some get none.** A sender who's still in the mailing gets no copies at all, and a team that exactly fills a batch costs that batch its copy. The page says so each time.
6. **A team that fits in a batch can be split,** if it shares people with a higher team. SPEC.md says that only a larger team is split, but that can't always be kept. The page says so.
7. **The Copied message can cover the next Copy button.** In a window of 1280 by 800, it hid most of batch 6's after I copied batch 5. A click there copies nothing, so the clipboard still has batch 5. Batch 6 rightly gets no mark.
