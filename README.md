# Air waybill acceptance desk

An HTTP service that accepts air cargo onto flights. SPEC.md says what it's for.
