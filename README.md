# Recipient List Batcher

This web page is for sending one message to many people when your mail program limits how many it takes at once. You paste recipient lists, add and subtract them, and copy the result in batches, with each team kept together. The page has no server and sends no mail. Your lists are saved in your browser and go nowhere else.

## Try it

You need Stet, the language that it's written in, and Node 22.15 or later. Run this in the project's folder, and open http://127.0.0.1:8080.

    stet run --watch

Say that you want to remind everyone who was invited, except those who replied.

1. The page opens with a sample mailing. Press **Start with my own lists** to clear it.
2. Paste this into **Invited**:

       "Lee, Ann" <ann@firm.com>; Bo Chan <bo@firm.com>; Cy Day <cy@firm.com>
       dee@firm.com, eve@firm.com, fay@firm.com, gus@firm.com, ANN@firm.com

3. Paste `Bo Chan` into **Replied**, and `eve@firm.com` into **Never send**.
4. Open **Teams**, press **Add a team**, and paste `ann@firm.com, gus@firm.com` into its list.
5. Set **Batch size** to 3.

The page says "5 people in 2 batches", and their **Copy** buttons give you these lines:

    ann@firm.com; gus@firm.com; cy@firm.com
    dee@firm.com; fay@firm.com

Ann is there once, and is with her teammate Gus. Bo was subtracted by his name, and Eve is on Never send. Click a name, or search for one, to see why that person is in or out.

Before you send a real mailing, look at **Review**. It lists likely typos, names that fit several addresses, and entries that couldn't be read. Nothing is corrected until you say so.

## What is proved, and what is only tested

The rules in this section are proved for every mailing, starting from the addresses and names that the page has read. **Reading your text is only tested.** If the page misreads an entry, even on Never send, that person can be mailed, and Review doesn't always notice. [Limits](#limits) has the known cases.

**Who gets it.** Each list is read from its own text, and the steps run from the top down. An address remains exactly when a step adds it, no later step takes it out, and it isn't on Never send, either as typed or as corrected. Each remaining address is in exactly one batch, and no other is in any, apart from your own copy.

**Names with no address.** On a step or a team, a name stands for an address exactly when that's the only one that [fits it](#names). On Never send, it keeps out everyone it fits. Once you've given it an address, it's *settled*, and stands for no other while that one is in the list. **Ignore** doesn't settle a name.

**Batches and teams.** No batch is empty or over the limit, and no two could be joined into one that still has room for your own copy, if you get one. A team whose remaining members fit in a batch stays together, unless it shares people with other teams and that would split a higher one. A team is said to be in just the batches that have its members, and sorting a batch under team headings loses and repeats nobody.

**Your own copy.** It goes only to the address in **Send a copy to**, with no fix applied, and counts toward the batch size. It never goes to someone who's on Never send, as typed, as corrected or by name, or who's still in the mailing. Otherwise every batch has it, unless the size is 1, or one team or teams that share people fill the batch.

**Fixes.** Once you accept a fix, the typo reads as the right address, or as whatever you've corrected that to. Anything that read as the typo follows it, and no other address changes. Taking a fix back changes only that typo.

**Subtract the copied.** While the step that this button makes is set to Subtract, fixes and name lookups don't reach it. It takes out every address that's written in it. If those have no names, everyone else stays in or out as before, though they may change batch.

**New mailing.** It blanks the steps, and keeps the batch size, **Send a copy to** and your decisions about typos. It keeps the text of Never send and of each team, and adds to one only if that has names with no address. Each address that an unsettled name on Never send fits is already in that list or is written at its end, and no new answer is saved for a name there.

**Explanations.** Every address has one, which says "in" just for those who remain, and names their batch. It blames Never send just for the people on it. Otherwise it blames the last step that moved the person, or rightly says that none adds them. For each step, it's right about whether they were on its list, and in afterward.

**Clear the marks** acts only after you've answered yes.

One rule is checked as the page runs: saved lists are refused if the batch size is under 1, or if one fix leads to another.

**Everything else is only tested,** including all of [the other rules](#the-other-rules). That covers pasting, reading, comparing names, guessing typos and what Review lists. It covers all that the page draws, counts, copies, saves and undoes, and that each field and button changes what it should. It also covers reading back the addresses that a button writes into a list, so it's only tested that **New mailing** lets in nobody who was kept out. The proofs don't rule out a crash.

## The other rules

Here, ⇥ is a tab and ⏎ is a line break.

### Steps, batches and copying

- A step can *Add*, *Subtract* or *Keep only*, and steps and teams can be dragged into another order.
- A large team that shares nobody is cut into as few pieces as possible. The page says when a team is split, and why.
- Copying a batch marks its people, and a message names the latest batch that you copied.
- If an edit mixes copied people with others, the page offers to subtract them. That writes the bare addresses of the copied who are still in, so if you fix a typo that bounced, the right address goes back into a batch. Someone who was out and comes back still has their mark.
- That step says that fixes don't reach it. One that doesn't say so is ordinary, even an earlier version's "Already sent". A fixed typo isn't in Review or Everyone just because that step has it, but one that you retype by hand is, until you press **Fix**.
- **Clear the marks** can't be undone. Its question counts every mark that will go, even of people who've since been left out. Marks that another tab makes while it's open stay.
- **Send a copy to** takes one plain address, whatever its case and the spaces around it. Anything else adds no copy. Unless the field is blank, the page says why whenever a copy is left off. If you were invited yourself, subtract your address to get the copies.
- Your copy goes last, with no name. Each batch shows it and the Copied message counts it, but it isn't counted as a person, marked, subtracted or questioned in Review. **Start with my own lists** keeps it.
- **New mailing** appears once you change any of the sample's steps, teams or Never send. Mailings that an earlier version saved open with the same batches.

### Pasting and undoing

- A paste of two or more words or cells, at the start or end of a line that has text, gets a line of its own unless a comma or semicolon parts them. Any other paste goes in at the caret, so you can mend an address. It gets a line break only where it runs into other text, and one of the two has a whole address.
- Ctrl+Z and Ctrl+Shift+Z (⌘ on a Mac) do what the Undo and Redo buttons do, in the order of your changes, even with the caret in a list, a name, the batch size or **Send a copy to**. In a search or a Review field, they reach only what you've typed since you went there.
- A paste is one change, and so is typing in one field with no pause of two seconds.
- Undo leaves the Copied marks alone, except that undoing **New mailing** brings back the earlier mailing's.
- Outside a text field, `/` goes to the search.

### Reading a list

- Quoted names, whole headers, spreadsheet rows and repeats are fine. A `From:` line counts as a recipient, and lines such as `Subject:` don't.
- Addresses match whatever their case, but dots and +tags make a different address. A dash or an asterisk in front of one is a bullet.
- An address's own name is what's just before it, or else just after it, as in `dan@firm.com (Daniel Jones)`.
- Between semicolons or line breaks, text with no address and just one comma is one name if either side is a single word, as in `van der Berg, Jan`. Other commas separate names, unless they're in quotes or in a *note*, which is words in round brackets. Brackets around a whole name don't make it a note.
- If an address's own name has several words, and so has the text before the comma or line break, they're two people: `B. Chan, A. Lee <u2@firm.com>`. Two single words around a comma are one: `O'Hara, Mary-Jo <u4@firm.com>`. `Ann.Lee` is a single word, and a note's words don't count.
- Where the count of words doesn't decide, the page guesses from the mailbox, which is the part before the @. If that's made of the name before the comma or line break, the name is the address's own, and isn't looked up. A semicolon prevents this.
- A *row* is a line with two or more cells that aren't blank. A tab after a colon, comma or semicolon is only a space.
- A row's name is its first cell that isn't an address, along with the next if that's one word. It's matched to every address in the row, but shown and copied only with the first, and not at all if that one is damaged. Any other address shows only a name from its own cell. Other cells aren't looked up, listed or copied, apart from the cases under [Limits](#limits).
- If the first cell with words has a semicolon, the line is matched as a list, and each address shows only its own cell's name.

### Names

- A name fits every address that came with the same name on any list. A fixed typo counts as its right address.
- Case, accents, quotes, periods and spacing don't matter, so `JR Ek` is `J. R. Ek`, and `Lee, Ann` is `Ann Lee`. Hyphens do matter, and so does a note if both names have one. Nothing looser fits, and a single word never does.
- A matched address is batched at its name's place, and matches follow your edits. The list counts them, Review lists them, and an explanation quotes them.
- Review asks about a name that fits several addresses or none, until you settle or ignore it. Spellings of one name on one list count once.
- An address that you choose or give is written at the end of that list. If you undo it, delete it or press **Take back**, the name is looked up again. If you delete only the name, the address stays.
- What **New mailing** writes into Never send is bare addresses, once each, which stay until you delete them. The name goes on keeping out anyone new who fits it. Review asks about it only if several fit, or if none does and you've deleted its addresses. A name that an earlier version's New mailing settled stays so until you press **Take back**.
- On a team, **New mailing** settles each name that fits just one address, as if you had given it.

### Typos

Two domains are near if they differ by one letter that's added, dropped, changed or swapped, or by two if the one that's offered has 11 characters or more (in a tie, either one). A domain's uses are its different addresses on all the lists. Review offers the first of these that applies:

1. A well-known provider that's near.
2. A near domain that's used more often.
3. A near domain that's used equally often, shares a mailbox, and comes first, reading the steps from the top, then Never send, then the teams.

**Keep** vouches for just the spelling that was questioned. Review asks about the other only if the kept one later comes first or is the commoner. A fix that reverses an earlier one takes its place.

## Limits

Many of these can let someone on Never send or a Subtract step be mailed with no warning.

*Entries that are misread*

- `Bo, Ann <…>`, `Bo Chan and Ann Lee <…>` and `ann@firm.com Bo Chan` are each one person. Words between two addresses are the second one's name. A lone address that's pasted after `Bo Chan` and a space is taken for his.
- `Bo Lee⏎lee@firm.com` is one person, so it doesn't block another Bo Lee. Bo is also lost in `Sent: Bo Chan` and in `Ann Lee⇥Bo Chan`.
- `Ann (ann@old.com) <ann@new.com>` is two people. So is an unquoted `John Smith, Jr. <jr@firm.com>`, so subtracting it takes out another John Smith too.
- An unquoted `Lee, Mary Jo <mjlee@firm.com>` loses `Lee` to Review, and `van der Berg, Jan <jan@firm.com>` loses `van der Berg`. `Ann Lee: alee@firm.com` gives the address no name.
- `1.bo@firm.com`, `+bo@firm.com`, `email=bo@firm.com` and `bo@firm.com-left in May` are read with their extra characters. A bare `a|b@x.io` is read as b@x.io.
- An address with letters beyond ASCII, or any of `% ! / ?` inside it, goes to Review unread. So does `<a|b@x.io>`.

*Rows whose names are misread, and are copied that way*

- `Mary Jo⇥Kim⇥mk@firm.com` is named "Mary Jo", so subtracting the row `Mary Jo⇥Lee` takes her out.
- `Cher⇥On leave⇥cher@firm.com` is named "Cher On leave".
- `bo@firm.com⇥On leave` is named "On leave".
- `Ann Lee,⇥On leave⇥ann@firm.com` is named "Ann Lee, On leave".
- `Sales; Bo Chan⇥Sick⏎bo@firm.com` is named "Bo Chan Sick".

*Names and answers*

- A stranger who shares a name with one person on your lists is taken for that person. Since spacing is ignored, `Anna Lee` is `Ann Alee`.
- Two people with one name on one list get one question. If you choose one address, the other is no longer subtracted or blocked.
- If you delete an address that you chose, and then type it into that list again, it settles the name again.
- **Ignore** on Never send lasts into later mailings, so Review won't list that name when its person is pasted without it.
- An earlier version listed `Lee, Ann` as two entries. An address that you gave for either half stays in the list, but doesn't settle the whole name.

*Typos*

- Well-known providers are never questioned, not even pat@ymail.com beside pat@gmail.com. Nor is `bo@frim.con`, which is two slips from a short domain, or two domains that are used equally often and share no mailbox.
- A real domain near a well-known one, such as ge.com, is questioned until you press **Keep**. **Fix** turns `bo@aom.com` into aol.com even if you use aon.com.
- In a tie, Review may offer the wrong spelling. If so, retype it in its list.

*Batches and the page*

- Two teams of three with one member in common can't both be whole in batches of three. Batches are packed tightly, but not always into the fewest possible.
- The batch size counts only a batch's people and your copy, so leave room for any addresses that you add by hand.
- The search doesn't find a name that only leads to a bare address, because it was settled or **New mailing** wrote it in. Nor does it find an address's second name on one list.
- The Copied message can cover the next Copy button. A click there copies nothing, and the clipboard keeps the batch before.
- Typing slows with thousands of people. With 3,000 people and 1,000 names, a keystroke took about 0.04 seconds on the built site.
- Stet's pages are experimental, and this one has been tried only in Chromium.

## Working on it

    stet test       # runs the tests, some of them in Chromium
    stet prove      # proves the claims
    stet release    # writes the site to site/dist

In site/src/, state.stet and copying.stet hold what the page knows, undo_keys.stet handles Ctrl+Z, and views/ draws the page. The rules are in rules/, and a mailing goes through them in this order:

1. mailing.stet has what's saved. list_text.stet, placement.stet and next_mailing.stet work out changes to it.
2. parser.stet reads each list's text.
3. lists.stet gathers the lists, and looks up their names with matching.stet and answers.stet.
4. plan.stet makes the batches, and is proved to agree with specification.stet.
5. review.stet, typos.stet and explanation.stet work out what to tell the user.

The page uses Stet's look, icons, data_table, sortable, undo, dialog, toasts, tabs, tooltips, shortcuts and combobox. It leaves out these parts that might have fit:

- **MultiSelect** ends a chip at each unquoted comma, which would cut `Lee, Ann <…>` in two.
- **data_table** draws Everyone, but not Review's matches, which each have a form.
- **uploads** isn't needed, since the lists come by the clipboard.
- **menus** isn't needed, since the few choices fit plain selects and buttons.
- **panes** isn't needed, since the page scrolls as one sheet.
