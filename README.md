# petdates

Works out the dates of the steps that a pet needs before it travels abroad. See SPEC.md.
