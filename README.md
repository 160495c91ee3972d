# Recipient List Batcher

A web page that combines and subtracts pasted email recipient lists, and splits the result into batches under a sending limit, with teams kept together. It has no server. Your lists are saved in your browser and go nowhere else.

It's written in Stet, whose pages are experimental, and has been tried only in Chromium.

## Using it

The page opens with an example. Press **Start with my own lists** to clear all of it, or type over it: **New mailing** appears as soon as you change any of its steps, its teams or its never-send list. Then:

1. **Stack steps.** Paste recipient lines into steps that *Add*, *Subtract* or *Keep only* (intersect). They run from the top down, and can be dragged. Quoted names, whole headers, spreadsheet rows and repeats are fine, and so are [names with no address](#people-who-are-listed-by-name-alone).
2. **Fill in Never send and Teams,** if you have any. **New mailing** keeps both.
3. **Review** likely domain typos, names that fit several addresses, and entries that couldn't be read. Nothing is corrected until you say so.
4. **Set the batch size, and copy each batch.** To get each message yourself, fill in [**Send a copy to**](#your-own-copy). A message names the latest one that you copied. If an edit mixes people you've copied with people you haven't, the page warns you and offers to subtract them. If one of them bounces, fix the typo in Review, and the right address goes back into a batch.
5. **Ask why.** Click a name, or search for one, to follow that person through every step.

Outside a text field, `/` goes to the search.

Ctrl+Z takes back your latest change to the mailing, wherever you made it, and Ctrl+Shift+Z puts it back (⌘ on a Mac). They do what the Undo and Redo buttons do, even with the caret in a list, a name, the batch size or **Send a copy to**. A paste is a change of its own, and so is typing in one field with no pause of two seconds. In a search, or a field in Review, they reach only what you've typed since you went there.

## The rules

These are **proved** for every mailing, starting from the addresses and names that the page has read. **Reading your text is only tested.** If the page misreads an entry, even on Never send, that person can be mailed, and Review doesn't always notice. [Known limits](#known-limits) has the cases that have been found.

An address is "on a list" if it was read there, with your fixes applied, or if a name there stands for it. The exception is the step that **Subtract the copied** makes: while that's set to Subtract, only the addresses that are written in it count.

*Who gets it* ([plan.stet](site/src/rules/plan.stet))

- Each step and team is read from its own text, and they're used from the top down.
- An address remains exactly when a step adds it, no later step takes it out, and it isn't on the never-send list.
- Each remaining address is in exactly one batch, and no other address is in any, apart from your copy.
- An address on the never-send list is in no batch, whatever the order of the steps, either as it was typed or as it was corrected.
- **Subtract the copied** takes out every address that's written in its step, whatever you fix before or afterward. As long as they're written without names, everyone else stays in or out as before, though they may move to another batch. That the button writes just the copied people, without names, is only tested.

*Names with no address* ([matching.stet](site/src/rules/matching.stet), [plan.stet](site/src/rules/plan.stet))

- On a step or a team, a name that isn't settled stands for an address exactly when that's the only one that came with the name, on any list. The page never picks one of several.
- A name on Never send keeps everyone it fits out of every batch, whatever the steps and their order, until it's settled there.
- A name is settled once it has been given an address, and for as long as that address is in the list. It then stands for no other. **Ignore** doesn't settle a name.
- Apart from your copy, nobody is in a batch unless an Add step has their address, or a name that fits them alone.

*Batches and teams* ([batching.stet](site/src/rules/batching.stet), [seating.stet](site/src/rules/seating.stet))

- No batch is empty or over the limit. No two batches could be joined into one that still has room for your copy, if you get one.
- If a team's remaining members fit in a batch, they stay together, unless that would mean splitting a higher team. That only happens when teams share people. So the highest team that fits is always whole, and so is any that fits and shares nobody.
- A team is said to be in just the batches that have its members. Sorting a batch under its teams' headings loses and repeats nobody.

*Your copy* ([plan.stet](site/src/rules/plan.stet), [own_copy.stet](site/src/rules/own_copy.stet))

- A copy goes only to the address that was read from the field, with no fix applied. It never puts a batch over the limit, and every batch has somebody else in it.
- It never goes to an address that's on Never send, as typed, as corrected or by name, or to one that's still in the mailing.
- Otherwise every batch has your copy, unless the batch size is 1, or the batch is filled by one team or by teams that share people.

*Fixes* ([corrections.stet](site/src/rules/corrections.stet), [mailing.stet](site/src/rules/mailing.stet))

- Once you accept a fix, the typo reads as the right address, or as whatever else you've corrected that to. Anything that read as the typo follows it, and no other address changes.
- Taking a fix back changes only that typo.
- The next mailing keeps your decisions about typos, the batch size and **Send a copy to**. Its steps are blank.
- It also keeps the text of Never send and of each team, and adds to one only if that has names with no address.
- Each address that an unsettled name on Never send fits is already in that list, or is written at its end. No new answer is saved for a name there. That the list then reads back as it should, with those names still unsettled, so that **New mailing** lets in nobody who was kept out, is only tested.

*Explanations* ([explanation.stet](site/src/rules/explanation.stet))

- Every address has one. It says "in" just for the people who remain, and names a batch that has them.
- It blames the never-send list just for the people on it. Otherwise it blames the last step that moved the person in or out, or says that no step adds them only if none does.
- For each step, it's right about whether they were on its list, and whether they were in afterward.

*Copied marks* ([app.stet](site/src/app.stet))

- **Clear the marks** acts only after you've answered yes to a question. The number in that question, and which marks go, are only tested.

The proofs cover the batches and answers that are worked out. They don't cover how those are shown or copied, or rule out a crash while they're being worked out. These are **only tested**:

- Putting a paste into its list, reading addresses and names from it, and reporting what couldn't be read.
- That case, accents, quotes, periods, spacing and `Lee, Ann` make no difference to a name, and what counts as a note or a single word.
- That a matched address is batched at its name's place, that **New mailing** writes in no other address and none twice, that it settles a team's names, and that **Take back** takes out the right one.
- The matches and questions that Review lists, each list's count of them, and the names that an explanation quotes.
- Guessing typos, and the right address that's offered for each.
- That each field and button changes the list or the fix that it's for. That includes **Never send to this address** and **Subtract the copied**, which write addresses into a list for it to read back.
- Reading **Send a copy to**, putting the copy at the end of the text, leaving it out of the counts and marks, and saying why a batch has none.
- That batches are filled as before when the field is blank.
- The text that's copied, including which cells of a row it has. The Copied marks, and the warnings that batches have changed or are still to copy.
- That a large team that shares nobody is cut into as few pieces as possible.
- That the step of the copied stays exact through a reload, a rename, a move and edits, and that mailings saved in an earlier layout open with the same batches.
- The running totals, who's listed under Everyone, the search, and the wording of explanations and of where a team went.
- All that the page draws, saves and undoes, including that undo never changes a list while leaving a later change in place.

One rule is **checked at run time**: saved lists are refused as they load if the batch size is under 1, or if one fix leads to another.

## Your own copy

**Send a copy to** takes one plain address, whatever its case and the spaces around it. Blank means no copy. If it holds anything else, it says so, and no copy is added.

- The address goes at the end of each batch's text, with no name. Each batch shows it, and the Copied message counts it.
- It isn't one of the mailing's people. It's in no count of them, gets no Copied mark, and isn't written by **Subtract the copied**. Review doesn't question it, and fixes don't change it.
- It's saved, can be undone, and is kept by **New mailing** and **Start with my own lists**.

The rules in SPEC.md come first, and the page says so whenever one of them costs you a copy:

- **The copy counts toward the batch size.** A batch of 50 has at most 49 people and your copy. With a size of 1, there's no room for it.
- **A team isn't split to make room.** If a team is exactly as large as a batch, that batch has no copy, and the others do. The same goes for teams that share people, and fill a batch between them. Raise the size by one to get it.
- **An address on Never send gets no copy,** whether it's there as typed, as corrected or by name.
- **Someone who's still in the mailing gets no copies,** since each remaining address is in exactly one batch. So if you were invited yourself, subtract your address, and you get the copies. Steps don't otherwise affect the copy.

## People who are listed by name alone

A name with no address is looked up on all your lists. **A stranger who shares a name with one person on your lists is taken for that person.**

*Reading*

- Between semicolons or line breaks, text with no address and just one comma is one name if either side is a single word: `Lee, Ann` or `van der Berg, Jan`. Other unquoted commas separate names: `Ann Lee, Bo Chan`.
- If an address's own name has several words, and so has the text before the comma or line break, they're two people, whatever the mailbox: `B. Chan, A. Lee <u2@firm.com>`. Two single words around a comma are one person: `O'Hara, Mary-Jo <u4@firm.com>`. `B. Chan` has two words, `Mary-Jo` has one, and a note has none.
- In a spreadsheet row, the name to match is the first cell that isn't an address. If that cell is one word, the next is part of the name.
- A row's first address is shown and copied with just that name. Any other address in the row gets only a name from its own cell. Other cells aren't copied, apart from the cases under [Known limits](#known-limits).
- The page can't tell a surname from a note. `Mary Jo⇥Kim⇥mk@firm.com` is named Mary Jo, and subtracting the row `Mary Jo⇥Lee` takes her out. `Cher⇥On leave⇥cher@firm.com` is named, and copied as, Cher On leave. (⇥ is a tab.)

*Fitting*

- A name fits an address that came with the same name on any step, on any team or on Never send. Every name that an address came with counts, and a fixed typo counts as its right address.
- Case, accents, quotes, periods and spacing don't matter, and `Lee, Ann` is `Ann Lee`. A note in round brackets matters only when both names have one. Nothing looser fits, and a single word never does.

*What a name stands for*

- If one address fits, the name stands for it, as if it were written there. The list says how many names it matched, Review lists them, and an explanation quotes them.
- If several fit, Review asks. Until you choose, the name stands for nobody, except on Never send, where it keeps them all out.
- If none fits, Review lists it, unless **New mailing** wrote in an address for it.
- Matches follow your edits. An address that you choose or give settles that name on that list, in place of any match, and can be undone. **Ignore** only quiets Review.
- Names aren't looked up in the step that **Subtract the copied** makes, while it's set to Subtract.
- **New mailing** clears the steps that supplied the addresses. So it writes into Never send, once, every address that an unsettled name there fits, and they stay until you delete them. That doesn't settle the name, which goes on keeping out anyone new who fits it. Review asks about it only while several fit.
- On a team, each name that fits just one address keeps it, as if you had given it. A team's other names stay names.

*The finer points*

- An address that you choose or give, or that New mailing keeps for a team, is written at the end of its list. Undo it, press **Take back** in Review or delete it, and the name is looked up again. If you delete only the name, the address stays.
- What New mailing writes into Never send is bare addresses, which no name fits. If you delete all of a name's, and nobody fits it, Review lists it again. A name that an earlier version's New mailing settled stays settled until you press **Take back**.
- Spellings of one name on one list, such as `Ann Lee; LEE, ANN`, are counted and asked about once.
- Spacing is ignored altogether, so `JR Ek` is `J. R. Ek`, and `Anna Lee` is `Ann Alee`. But `Ann.Lee` is a single word. Hyphens count.
- A comma inside a note doesn't separate names. Brackets around a whole name, as in `ann@firm.com (Ann Lee)`, don't make it a note.
- A row is a line with two or more cells that aren't blank, and blank cells are skipped. Its name goes with every address in it, and its other cells aren't looked up or listed. A tab after a colon, a comma or a semicolon, as in `To:⇥Ann Lee; Bo Chan`, is only a space. If the first cell with words has a semicolon, the line is matched as a list, and each address is shown with only its own cell's name. If a row's first address is damaged, no other is shown with the row's name.
- An address's own name is what's just before it, or else just after it, as in `dan@firm.com (Daniel Jones)`.
- Where the count of words doesn't decide, an address's name is guessed, and a wrong guess feeds the matching. A name just before an address whose mailbox is made of it, with only a line break or a comma between, is that address's name and isn't looked up. So `Bo Lee` on the line above `lee@firm.com` doesn't block another Bo Lee, unless you put a semicolon between them.
- An unquoted `Lee, Mary Jo <mjlee@firm.com>` is read as Mary Jo, and loses `Lee` to Review. `van der Berg, Jan <jan@firm.com>` loses `van der Berg` likewise.
- An earlier version listed `Lee, Ann` as two entries. An address that you gave for either half stays in the list, but doesn't settle the whole name, which is looked up.

## What Review takes for a typo

Two domains are near if they differ by one letter that's added, dropped, changed or swapped, or by two if the one that's offered has 11 characters or more (in a tie, either one). A domain's uses are its different addresses, on all the lists. Review offers, in this order:

1. A well-known provider that's near.
2. A near domain that's used more often.
3. A near domain that's used equally often, and shares a mailbox (the part before the @). Nobody can tell which is right, so it offers the spelling that comes first, reading the steps from the top, then Never send, then the teams. That may be the wrong one: if so, retype it in its list.

Its limits:

- Well-known providers are never questioned, not even pat@ymail.com beside pat@gmail.com.
- A real domain that's near a well-known one, such as ge.com, is questioned until you press **Keep**, however many people use it.
- Two domains that are used equally often, and share no mailbox, aren't questioned.
- **Keep** vouches for the one spelling that was questioned, and doesn't bring up the opposite guess. If you later change the lists so that it comes first or is the commoner, Review asks about the other.

## Good to know

- Addresses match whatever their case. Dots and +tags make a different address.
- An address with letters beyond ASCII, or any of `% ! / ?` inside it, isn't read. It's listed under Review. So is `<a|b@x.io>`, since outside the angle brackets a `|` separates the columns of a table.
- The step that **Subtract the copied** makes says that fixes don't reach it. They and lookups do while it's set to Add or Keep only. A step that doesn't say so is ordinary, even an "Already sent" that an earlier version saved.
- That step lists the copied people who were still in when you pressed the button. If one who was out comes back, they still have their mark.
- A typo that you've fixed isn't in Review or Everyone just because that step still has it. If you retype the address by hand instead, the typo is listed until you press **Fix**.
- A fix that reverses an earlier one takes its place.
- A pasted `From:` line counts as a recipient. Lines such as `Subject:` don't.
- A dash or an asterisk in front of an address is taken for a bullet.
- A paste of two or more words or cells, at the start or end of a line that has text, gets a line of its own, unless a comma or semicolon already parts them. A trailing space or tab doesn't. Any other paste goes in at the caret, so you can mend an address, and gets a line break only where it would run into a whole address, or has one itself.
- Where teams share people and can't all be whole, the higher team wins, and the page says so. Two teams of three with one member in common can't both be whole in batches of three, unless someone is mailed twice.
- The limit counts only a batch's people and your copy, so leave room for any addresses that you add by hand.
- Batches are packed tightly, but not always into the fewest possible.
- Undo doesn't change the Copied marks, since it can't unsend a message. Undoing **New mailing** brings back the earlier mailing with its own marks.
- **Clear the marks** can't be undone. Its question counts every mark that will go, including those of people who've since been left out. Marks that another tab makes while it's open stay.
- Typing slows with thousands of people. With 3,000 people and 1,000 names, a keystroke took about 0.04 seconds on the built site, or 0.06 if they were all spreadsheet rows.

## Known limits

Review doesn't ask about these, and many of them can let someone on Never send or a Subtract step be mailed with no warning. [REVIEWS.md](REVIEWS.md) has the reviews that found them, along with faults that have since been fixed.

*Entries that are misread*

- `Bo, Ann <…>` is one person, as `Lee, Ann <…>` is. So are `Bo Chan and Ann Lee <…>` and `ann@firm.com Bo Chan`, since the words beside an address are taken for its name. Between two addresses, they're the second one's. A lone address that's pasted after `Bo Chan` and a space is taken for his.
- Bo is also lost in `Sent: Bo Chan`, and in names across one row, as in `Ann Lee⇥Bo Chan`.
- `1.bo@firm.com`, `+bo@firm.com`, `email=bo@firm.com` and `bo@firm.com-left in May` are read with their extra characters. A bare `a|b@x.io` is read as b@x.io.
- `Ann (ann@old.com) <ann@new.com>` is two people. So is an unquoted `John Smith, Jr. <jr@firm.com>`, so subtracting it takes out another John Smith too.
- A row's note can be taken for a name, and copied with it. `bo@firm.com⇥On leave` is named "On leave", `Ann Lee,⇥On leave⇥ann@firm.com` is named "Ann Lee, On leave", and `Sales; Bo Chan⇥Sick⏎bo@firm.com` is named "Bo Chan Sick". (⏎ is a line break.)
- `Ann Lee: alee@firm.com` gives the address no name, so `Ann Lee` doesn't fit it.

*Answers and fixes*

- Two people with one name on one list get one question. Choose one address, and the other is no longer subtracted or blocked.
- If you delete an address that you chose, and then type it into that list again, it settles the name again.
- **Ignore** on Never send lasts into later mailings, so Review won't list that name when its person is pasted without it.
- A well-known provider is offered before your own domain, so **Fix** turns `bo@aom.com` into aol.com even if you use aon.com. `bo@frim.con`, two slips from a short domain, isn't questioned.

*The page*

- The search doesn't find a name that only leads to a bare address, because it was settled or **New mailing** wrote it in. Nor does it find an address's second name on one list.
- The Copied message can cover the next Copy button. A click there copies nothing, and the clipboard keeps the batch before.

## Working on it

    stet run --watch    # serves the page, and needs Node 22.15 or later
    stet test           # runs the tests, some of them in Chromium
    stet prove          # proves the claims
    stet release        # writes the site to site/dist

site/src/rules/ has the rules, with no vars or views. state.stet and copying.stet, in site/src/, hold what the page knows, undo_keys.stet keeps the browser's own undo out of it, and site/src/views/ draws it.

The page uses Stet's look, icons, data_table, sortable, undo, dialog, toasts, tabs, tooltips, shortcuts and combobox. It leaves out these parts that might have fit:

- **MultiSelect** ends a chip at each unquoted comma, which would cut Outlook's `Lee, Ann <…>` in two. Lists stay as the text that was pasted.
- **data_table** draws Everyone, but not Review's matches, which are rows with a form each, like the rest of Review.
- **uploads,** since the lists come from emails by the clipboard, and not as files.
- **menus,** since the few choices fit plain selects and buttons.
- **panes,** since the page scrolls as one sheet, and its two columns stack on a phone.
