# Editors are proposed in this order, so put your favorites first.
agent: Maya Okafor
patience: 3 weeks

publisher: Harbor House
rule: one per division
  division: Tern Books
    editor: ann
      name: Ann Lee
      email: ann@tern.example
      wants: literary, crime
      replies in: 4 weeks
    editor: ben
      name: Ben Ortiz
      email: ben@tern.example
      away until: 2025-08-01
  division: Gull Press
    editor: cleo
      name: Cleo Marsh
      email: cleo@gull.example
      wants: literary

publisher: Northlight
rule: one per publisher
  division: Aurora
    editor: dev
      name: Dev Rao
      email: dev@northlight.example
      replies in: 10 days
  division: Polar
    editor: eva
      name: Eva Brandt
      email: eva@northlight.example

publisher: Quill & Co
rule: no limit
  division: Quill
    editor: finn
      name: Finn Doyle
      email: finn@quill.example
    editor: gus
      name: Gus Webb
      email: gus@quill.example
      wants: cookery

former editors:
  editor: hana
    name: Hana Sato
