# Latin nouns of the first three declensions.
feature number: sg pl
feature case: nom voc acc gen dat abl

class noun: number case
class first is noun
class second is noun
class third is noun
class neuter is noun

block stem
  rule first: *a -> *
  rule second: *us -> *
  rule second: *um -> *

# These are in a block of their own, so that they don't compete with the endings.
block shared forms
  rule voc: same as nom
  rule second sg voc: *
  rule neuter nom|voc: same as acc
  rule neuter voc: same as acc
  rule second neuter sg voc: same as acc

block ending
  rule pl abl: like dat

  rule first sg nom: *a
  rule first sg acc: *am
  rule first sg gen|dat: *ae
  rule first sg abl: *ā
  rule first pl nom: *ae
  rule first pl acc: *ās
  rule first pl gen: *ārum
  rule first pl dat: *īs

  rule second sg: *ō
  rule second sg nom: *us
  rule second sg voc: *e
  rule second sg voc: *i -> *ī
  rule second sg acc: *um
  rule second sg gen: *ī
  rule second pl nom: *ī
  rule second pl acc: *ōs
  rule second pl gen: *ōrum
  rule second pl dat: *īs
  rule second neuter pl acc: *a

  rule third sg nom: *s
  rule third sg nom: *g -> *x
  rule third sg acc: *em
  rule third sg gen: *is
  rule third sg dat: *ī
  rule third sg abl: *e
  rule third pl nom|acc: *ēs
  rule third pl gen: *um
  rule third pl dat: *ibus

word rosa: first
word dea: first
  form pl dat|abl: deābus
word dominus: second
word fīlius: second
word bellum: second neuter
word rēx: third
  stem: rēg
