// The whole register, and when a support claim in it fails. A claim is said to fail, and a promise
// (promises.stet) to be broken.
import json { Json }
import ./enquiry { Enquiry, EnquiryId }
import ./family { Family, FamilyId, is_met_by }
import ./language { Language, LanguageId }

// The foundry's word to a customer that a family meets their enquiry.
pub data Promise { family: FamilyId, enquiry: EnquiryId }

pub data Register {
  families: List<Family> = [],
  languages: List<Language> = [],
  enquiries: List<Enquiry> = [],
  promises: Set<Promise> = Set(),
}

Register is Json

pub fn Register.family(self, id: Str) -> read Family? { @families.first_where(it => it.id == id) }

pub fn Register.language(self, id: Str) -> read Language? {
  @languages.first_where(it => it.id == id)
}

pub fn Register.enquiry(self, id: Str) -> read Enquiry? {
  @enquiries.first_where(it => it.id == id)
}

pub fn Register.knows_parties(self, promise: Promise) -> Bool {
  @family(promise.family) is not none and @enquiry(promise.enquiry) is not none
}

pub fn Register.languages_of(self, enquiry: Enquiry) -> List<Language> {
  @languages.filter(it => enquiry.languages.has(it.id))
}

pub fn Register.supported_by(self, family: Family) -> List<Language> {
  claim result == @languages.filter(language => is_met_by(family, language))

  @languages.filter(language => family.supports(language))
}

// A saved family may also have the id of a language that has gone, which counts for nothing.
pub fn Register.claim_count(self, family: Family) -> Int {
  @languages.count(language => family.advertised.has(language.id))
}

// The languages that a family is advertised for, and doesn't support.
pub fn Register.failing_for(self, family: Family) -> List<Language> {
  claim result
    == @languages.filter(it => family.advertised.has(it.id) and not is_met_by(family, it))

  @languages.filter(it => family.advertised.has(it.id) and not family.supports(it))
}

// The foundry's word that a family supports a language.
pub data Claim { family: FamilyId, language: LanguageId }

pub fn Register.failing_claims(self) -> List<Claim> {
  claim every wanted: Claim { result.has(wanted) == is_failing(self, wanted) }

  var failing = List<Claim>()
  for family in @families {
    for language in @languages {
      if family.advertised.has(language.id) and not family.supports(language) {
        failing.push(Claim { family: family.id, language: language.id })
      }
    }
  }

  failing
}

pub spec fn is_failing(register: Register, wanted: Claim) -> Bool {
  any family in register.families {
    any language in register.languages {
      wanted == Claim { family: family.id, language: language.id }
        and family.advertised.has(language.id)
        and not is_met_by(family, language)
    }
  }
}

pub spec fn fails_in(family: Family, languages: [Language], wanted: Claim) -> Bool {
  any language in languages {
    wanted == Claim { family: family.id, language: language.id }
      and family.advertised.has(language.id)
      and not is_met_by(family, language)
  }
}

pub fn Register.has_failing(self, wanted: Claim) -> Bool {
  claim result == is_failing(self, wanted)

  @families.any(
    family => family.id == wanted.family
      and family.advertised.has(wanted.language)
      and @languages.any(it => it.id == wanted.language and not family.supports(it))
  )
}
