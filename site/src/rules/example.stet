// The mailing that a first visit starts with. Everyone in it is made up.
import ./mailing { Mailing, StepDraft, TeamDraft }

const invited = """
  To: "Okafor, Amara" <amara.okafor@larkfield.example>; Lindqvist, Bo <bo.lindqvist@larkfield.example>; Chen Wei <chen.wei@larkfield.example>; "O'Hara, Dara" <dara.ohara@larkfield.example>; Elif Demir <elif.demir@larkfield.example>; Farid Haddad <farid.haddad@larkfield.example>; "Moreau, Gaëlle" <gaelle.moreau@larkfield.example>; Hana Sato <hana.sato@larkfield.example>; Ivan Petrov <ivan.petrov@larkfield.example>; "Núñez, José" <jose.nunez@larkfield.example>; Kofi Mensah <kofi.mensah@larkfield.example>; Lena Vogel <lena.vogel@larkfield.example>; Maya Cohen <maya.cohen@larkfield.example>; Noor Rahman <noor.rahman@larkfield.example>; Owen Price <owen.price@larkfield.example>; Priya Nair <priya.nair@larkfield.example>
  Cc: "Adler, Quinn" <quinn.adler@larkfield.example>; Rosa Bianchi <rosa.bianchi@larkfield.example>; Sam Whitlock <sam.whitlock@larkfield.example>; Tess Varga <tess.varga@larkfield.example>
  """

const forwarded = """
  Uma Patel <uma.patel@larkfield.example>, "Wei, Chen" <Chen.Wei@Larkfield.example>, Viktor Holm <viktor.holm@larkfield.example>, Wren Ellis <wren@quillworks.example>, Xavier Roux <xavier@quillworks.example>, Yara Salem <yara@quilworks.example>, Zoë Brandt <zoe.brandt@larkfield.example>, uma.patel@larkfield.example, Alex Kim <alex.kim@larkfield.example>, Bea Santos <bea.santos@larkfield.example>, Front Desk
  """

const replied = """
  Bo Lindqvist <bo.lindqvist@larkfield.example>
  hana.sato@larkfeild.example
  'Owen Price' <OWEN.PRICE@larkfield.example>
  """

pub fn example() -> Mailing {
  Mailing {
    steps: [
      StepDraft { id: 1, operation: :add, name: "Invited", text: invited },
      StepDraft { id: 2, operation: :add, name: "Invited later", text: forwarded },
      StepDraft { id: 3, operation: :subtract, name: "Replied", text: replied },
      StepDraft {
        id: 4,
        operation: :subtract,
        name: "Left the company",
        text: staff("ivan.petrov tess.varga"),
      },
    ],
    never_send: staff("quinn.adler all-staff"),
    teams: [
      TeamDraft {
        id: 5,
        name: "Design",
        text: staff("amara.okafor bo.lindqvist elif.demir maya.cohen zoe.brandt"),
      },
      TeamDraft { id: 6, name: "Finance", text: staff("dara.ohara jose.nunez priya.nair") },
      TeamDraft {
        id: 7,
        name: "Engineering",
        text: staff("chen.wei farid.haddad hana.sato kofi.mensah noor.rahman uma.patel"),
      },
    ],
    limit: 8,
    is_example: true,
  }
}

// Whether this is the example, with its steps, never-send list and teams just as they came.
pub fn is_untouched_example(mailing: Mailing) -> Bool {
  given = example()
  mailing.is_example
    and mailing.steps == given.steps
    and mailing.never_send == given.never_send
    and mailing.teams == given.teams
}

fn staff(mailboxes: Str) -> Text {
  mailboxes.words().list().map(mailbox => "{mailbox}@larkfield.example").join("\n")
}
