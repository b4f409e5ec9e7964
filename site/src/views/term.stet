// The papers' headings, which can carry the words that a Dongguan toolroom uses beside the English.
import storage

pub table Heading | english: Str                 | chinese: Str {
  sheet           | "Mold correction sheet"      | "改模通知单"
  mold            | "Mold"                       | "模具编号"
  part            | "Part"                       | "产品名称"
  material        | "Material"                   | "材料"
  trial           | "Trial"                      | "试模次数"
  shrinkage       | "Shrinkage"                  | "缩水率"
  steel_work      | "Steel work"                 | "改模内容"
  cut             | "Cut"                        | "减铁加胶"
  weld            | "Weld"                       | "烧焊减胶"
  cavity          | "Cavity"                     | "穴号"
  steel_now       | "Steel now"                  | "现钢料尺寸"
  finish_to       | "Finish to"                  | "修改至"
  part_now        | "Part now"                   | "实测平均"
  part_expected   | "Part expected"              | "预计尺寸"
  process         | "Process"                    | "调机"
  requests        | "Concessions to ask for"     | "特采申请"
  grants          | "Concessions granted"        | "已批准特采"
  refusals        | "Concessions refused"        | "未批准特采"
  doubts          | "Readings to check first"    | "存疑数据，请先核对"
  odd_gaps        | "Steel sizes to check first" | "钢料尺寸异常，请先核对"
  unsettled       | "Not settled by this sheet"  | "未解决项目"
  failures        | "Failing samples"            | "不合格样品"
  prepared        | "Prepared by"                | "制表"
  approved        | "Approved by"                | "审核"
  toolmaker       | "Toolmaker"                  | "钳工"
  customer_copy   | "Request for concession"     | "特采申请单"
  cavities        | "Cavities"                   | "穴号"
  drawing_limits  | "Drawing’s limits"           | "图纸公差范围"
  limits_needed   | "Limits needed"              | "申请放宽至"
  shot            | "Shot"                       | "模次"
  measured        | "Measured"                   | "实测尺寸"
  expected        | "Expected"                   | "预计尺寸"
  answer          | "Customer’s answer"          | "客户意见"
  granted         | "Granted"                    | "同意"
  refused         | "Refused"                    | "不同意"
  signature       | "Customer’s signature"       | "客户签名"
  date            | "Date"                       | "日期"
}

live choice = storage.slot("shows-chinese", false)

pub live shows_chinese = @choice.value

pub fn show_chinese(is_shown: Bool) { @choice.set(is_shown) }

pub fn label(heading: Heading, with_chinese: Bool) -> Text {
  if with_chinese { "{heading.english} {heading.chinese}" } else { heading.english }
}

pub view Term(heading: Heading) {
  {heading.english}
  if @shows_chinese { " " <span lang="zh-Hans">{heading.chinese}</span> }
}
