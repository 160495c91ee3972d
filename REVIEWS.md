# Reviews

## 2027-01-08, after "Send a copy to"

Below, ⇥ is a tab and ⏎ is a line break. Each case starts with an Add step, Invited, and a Subtract step, Replied. "No warning" means that Review shows 0 and that nothing else on the page objects.

### What I tried

- About 65 odd pastes through the parser: headers, CSV, spreadsheet rows, quotes, notes, bullets and other scripts. On the page, 13 pairs of pastes into one box.
- The proved rules, in Chromium. On 200 random mailings with names, shared teams and a copy, I compared every batch's copied text with a plain model. They agreed on who's in, the limit, the highest team and the copy.
- Odd batch sizes, 15 odd values in **Send a copy to**, and copying a batch twice. Resizing halfway through sending, **Subtract the copied** and then a fix, **New mailing** with Undo and Redo, two tabs, a reload, full storage and 300 random steps.
- 10,000 people with 1,000 names and 100 teams. The counts were right, and that whole test took 20 seconds.

I found two bugs, both in reading lists, and none in **Send a copy to**.

### Bugs

**1. A second paste runs into the first, and someone on Never send is mailed with no warning.**

- *Input:* Invited is `Ann Lee <ann@firm.com>; Bo Chan <bo@firm.com>; Cy Day <cy@firm.com>`. Paste the row `Ann Lee⇥Left in May` into Never send, and then the row `Bo Chan⇥Left in June`. Neither ends with a line break.
- *Right:* only cy@firm.com is left. README.md says "A paste that would run into the recipient beside it gets a line of its own", and that rows and names with no address are fine.
- *Got:* the box holds `Ann Lee⇥Left in MayBo Chan⇥Left in June`, and the batch copies as `bo@firm.com; cy@firm.com`.
- Replied does the same. Bo is also lost with no warning if `Bo Chan` is pasted after `Ann Lee⇥ann@firm.com⇥Sales`, or after a header that ends with `Subject: RE: Party`, or if his row is pasted after `Ann Lee⇥Accepted⇥`. Pasting `Bo Chan` after `Ann Lee` gives `Ann LeeBo Chan`, which loses both, though Review does list that one.

**2. A lone name is swallowed by the next person, who has a full name of their own, and is mailed with no warning.**

- *Input:* Invited is `Dan Smith <dsmith@firm.com>; Daniel Jones <dan@firm.com>; Cy Day <cy@firm.com>`. Never send is `Dan Smith⏎Daniel Jones <dan@firm.com>`.
- *Right:* only cy@firm.com is left, as it is with a semicolon in place of the line break. A name on Never send keeps out everyone it fits. The finer point that the owner accepted is about a name just above its own mailbox, as with `Bo Lee⏎lee@firm.com`. Here the address came with somebody else's name.
- *Got:* Never send says "1 address", and the batch copies as `dsmith@firm.com; cy@firm.com`.
- The same happens with `Dan Smith, "Jones, Daniel" <dan@firm.com>` on Replied, and with `John Smith, Jane Doe <jsmith@firm.com>` on Never send. On an Add step, `Dan Smith, Daniel Jones <dan@firm.com>` adds one person and doesn't ask about the other. With **Copy names too**, it copies as `"Dan Smith, Daniel Jones" <dan@firm.com>`.

### For the owner to decide

These look deliberate, and README.md gives most of them, but each could hurt a user.

1. **New mailing weakens a name on Never send.** `Ann Lee` there matches ann@firm.com, and New mailing settles her as that address. If the next mailing invites `Ann Lee <ann.lee@firm.com>`, that address is mailed with no warning, though it would have been kept out the day before. If the name kept out two addresses, New mailing keeps neither. They're mailed if they're next pasted without names, though Review does list the name.
2. **Copy names too sends a spreadsheet's other columns to the recipients.** The row `ann@firm.com⇥Ann Lee⇥On sick leave` copies as `"Ann Lee On sick leave" <ann@firm.com>`. The batch does show that name first.
3. **Other entries on Never send that let Bo be mailed with no warning:** `ann@firm.com Bo Chan`, `1.bo@firm.com`, `Sent: Bo Chan`, and names across one row, as in `Ann Lee⇥Bo Chan⇥Cy Day`. So does pasting `Bo Chan` after an entry that ends with a space, or an address after `Bo Chan` and a space.
4. **`Ann Lee: alee@firm.com` gives the address no name,** since the words are taken for a group's. Beside `Ann Lee <ann@firm.com>`, an `Ann Lee` on Never send blocks only ann@firm.com, with no warning.
5. **The ticket asks for a copy of every batch, and some get none.** A sender who's still in the mailing gets no copies at all, and a team that exactly fills a batch costs that batch its copy. The page says so each time.
6. **A team that fits in a batch can be split,** if it shares people with a higher team. SPEC.md says that only a larger team is split, but that can't always be kept. The page says so.
7. **The Copied message can cover the next Copy button.** In a window of 1280 by 800, it hid most of batch 6's after I copied batch 5. A click there copies nothing, so the clipboard still has batch 5. Batch 6 rightly gets no mark.

## 2027-01-08, a second look at the same program

The notation and the starting steps are as above. The two bugs above are still open, as the program hasn't changed.

### What I tried

All of it was on the released site, in Chromium, with real key presses, clicks and the clipboard.

- Ctrl+Z inside and outside the fields, after a paste, a removed step, a moved step and **New mailing**. Double clicks on Remove, **Fix**, **Keep** and a choice of address. The caret after a paste beside emoji and Chinese.
- The search, 13 pairs of spellings in several alphabets, about 30 more pastes, and a name that's settled, unsettled and ignored. Typos whose likeliest fix is the wrong one.
- A refused clipboard with a copy to send, saved lists that were cut short, broken characters through a reload, and batch sizes up to 20 digits.
- Fixing 3,000 typos at once, 3,000 domains, 200 names to choose for, and 10,000 people in one batch and in batches of one. No action took over 3 seconds.

### Bugs

**3. Ctrl+Z after a paste takes back an earlier edit to another list, and can empty Never send.**

- *Input:* Invited is `Ann Lee <ann@firm.com>; Bo Chan <bo@firm.com>; Cy Day <cy@firm.com>`. Paste `ann@firm.com` into Never send. Click at the end of Invited, paste `dee@firm.com`, and press Ctrl+Z once, without leaving the box.
- *Right:* Dee goes, Never send is untouched, and the batch copies as `bo@firm.com; cy@firm.com`. That paste was the last edit, and is in the box that has the caret. Ctrl+Z does take back just that paste if Invited ends with `; `.
- *Got:* Dee stays, the caret jumps to Never send, and that list is now empty. The batch copies as `ann@firm.com; bo@firm.com; cy@firm.com; dee@firm.com`, with no warning.
- Replied is emptied in the same way, if that's where the earlier paste went. If both pastes went into one box, Ctrl+Z does nothing.
- Ctrl+Z straight after **New mailing** or **Subtract…** also takes back the earlier paste into Never send, and leaves the button's change in place. Both buttons put the caret in a new, empty box. After **New mailing**, the steps and Never send are then all blank.
- The page's Undo button brings the list back, if she notices in time. After a reload it's gone.

**4. A lone name with an initial is swallowed by the next person with an initial, and is mailed with no warning.**

- *Input:* Invited is `B. Chan <u1@firm.com>; A. Lee <u2@firm.com>; Cy Day <u3@firm.com>`. Never send is `B. Chan, A. Lee <u2@firm.com>`.
- *Right:* only u3@firm.com is left, as it is with `B. Chan, A. Lee`, with a semicolon for the comma, or with Bo and Ann spelled out on both lists. README.md's exception is for single words, as in `Bo, Ann <…>`, and the page otherwise takes `B. Chan` for a whole name.
- *Got:* Never send says "1 address", and the batch copies as `u1@firm.com; u3@firm.com`.
- This is like bug 2, but here the mailbox has nothing in common with either name, so check it separately.

**5. The search doesn't find some people by a name that the page knows them by.** Nobody is mailed wrongly.

- *Input:* Invited is `Bo Chan <u1@firm.com>; cy@firm.com`, and Never send is `Bo Chan`. Press **New mailing**, confirm, paste `u1@firm.com; cy@firm.com` into Invited, and search for `Bo Chan`.
- *Right:* it offers u1@firm.com, as it did before **New mailing**. Review says "Bo Chan is u1@firm.com", and README.md says that you can search for a name to follow that person.
- *Got:* "No address matches. A name with no address goes to Review." Everyone lists him only as u1@firm.com.
- The same happens to `Front Desk` once it's been given u21@firm.com in Review, and to `Ann Smith` when Invited has `Ann Lee <u2@firm.com>; Ann Smith <u2@firm.com>`.

### For the owner to decide

8. **Two people with one name on one list get one question.** Invited has two Ann Lees, and Never send has the rows `Ann Lee⇥Sales` and `Ann Lee⇥Legal`. Choose one address, and the other Ann is mailed with no warning. Replied does the same.
9. **A choice that was deleted can come back.** With two Ann Lees, put `Ann Lee` on Never send, choose ann@firm.com, and then delete that address. Both are out again, and Review asks. Now type `; ann@firm.com` there. That settles the name again, so adding to Never send lets the other Ann in, with no warning.
10. **Ignore lasts into later mailings.** Ignore `Ann Lee` on Never send while nobody fits it, and press **New mailing**. A bare `ann.lee@firm.com` is then mailed, and Review no longer lists the name.
11. **An unquoted `John Smith, Jr. <jr@firm.com>` is two people.** On Replied, it also takes out `John Smith <john@firm.com>`. The step says "1 name matched", but Review shows 0.
12. **A well-known provider is offered before your own domain.** Invited has bo, cy and di at aon.com, which you've kept, and Never send has `bo@aom.com`. Review offers only aol.com. After **Fix**, Bo is mailed with no warning.
13. **More entries on Never send that let Bo be mailed with no warning:** `bo@firm.com-left in May`, `+bo@firm.com`, `email=bo@firm.com` and `Bo Chan and Ann Lee <ann@firm.com>`. So does `bo@frim.con`, which is two slips from a short domain, though it shares Bo's mailbox.
